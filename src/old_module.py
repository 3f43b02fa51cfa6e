"""The Python side of old_module.stet: turns its records into what legacy/seating.py takes."""

import seating
from stet import Noise


def walking_distances(zone_count, walkways):
    return seating.walking_distances(
        zone_count, [(walkway.first, walkway.second, walkway.meters) for walkway in walkways]
    )


def random_swaps(office, max_moved, tries, seed):
    teams = office.teams
    described = seating.Office(
        desks=office.desks,
        distances=office.distances,
        borders=office.borders,
        people=[team.people for team in teams],
        quiet=[number for number, team in enumerate(teams) if team.noise == Noise.quiet],
        loud=[number for number, team in enumerate(teams) if team.noise == Noise.loud],
        contacts=[(a, b, row[b]) for a, row in enumerate(office.trips) for b in range(a) if row[b]],
        today=[team.today for team in teams],
    )
    return seating.random_swaps(described, max_moved, tries, seed)
