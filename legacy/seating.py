"""The designers' old seating module: measures walking distances and tries random swaps.

Zones and teams are numbered from 0. A layout is a list that holds each team's zone.
"""

import heapq
import random
from dataclasses import dataclass


def walking_distances(zone_count, walkways):
    """Returns the shortest walk between each two zones, or None where there's no way through.

    Each walkway is (zone, zone, meters), and can be walked in both directions.
    """
    exits = [[] for _ in range(zone_count)]
    for first, second, meters in walkways:
        exits[first].append((second, meters))
        exits[second].append((first, meters))
    return [_distances_from(start, exits) for start in range(zone_count)]


def _distances_from(start, exits):
    """Dijkstra's algorithm."""
    distances = [None] * len(exits)
    frontier = [(0, start)]
    while frontier:
        walked, zone = heapq.heappop(frontier)
        if distances[zone] is None:
            distances[zone] = walked
            for neighbor, meters in exits[zone]:
                heapq.heappush(frontier, (walked + meters, neighbor))
    return distances


@dataclass
class Office:
    desks: list  # for each zone
    distances: list  # as walking_distances returns them
    borders: list  # borders[a][b] is true if noise carries from zone a to zone b
    people: list  # for each team
    quiet: list  # the teams that need quiet
    loud: list  # the teams that make noise
    contacts: list  # (team, team, trips a week)
    today: list  # the layout to start from

    def walking(self, layout):
        return sum(trips * self.distances[layout[a]][layout[b]] for a, b, trips in self.contacts)

    def moved(self, layout):
        return sum(size for size, was, now in zip(self.people, self.today, layout) if was != now)

    def faults(self, layout):
        """Counts the people without a desk, and the quiet and loud teams that border."""
        free = list(self.desks)
        for size, zone in zip(self.people, layout):
            free[zone] -= size
        deskless = sum(-desks for desks in free if desks < 0)
        clashes = sum(self.borders[layout[a]][layout[b]] for a in self.quiet for b in self.loud)
        return deskless + clashes


def random_swaps(office, max_moved, tries, seed):
    """Swaps two teams at random, again and again, and keeps each swap that helps.

    Fewer faults come before less walking, but the layout that's returned may still have some.
    """
    layout = list(office.today)
    if len(layout) < 2:
        return layout

    rng = random.Random(seed)
    best = (office.faults(layout), office.walking(layout))
    for _ in range(tries):
        a, b = rng.sample(range(len(layout)), 2)
        swapped = list(layout)
        swapped[a], swapped[b] = layout[b], layout[a]
        if office.moved(swapped) <= max_moved:
            score = (office.faults(swapped), office.walking(swapped))
            if score < best:
                layout, best = swapped, score
    return layout
