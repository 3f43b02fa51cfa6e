#!/usr/bin/env python3
"""Runs the built program on large offices, and audits what it prints against the office file.

This shares no code with the program or the old module, so it also covers reading and printing.
"""

import json
import os
import random
import re
import subprocess
from collections import Counter
from itertools import product


def grid_office(side, spare_desks):
    """A square of zones with three teams in each. A zone's spare desks are one of those given."""
    rng = random.Random(side)
    zones = [f"Zone {number}" for number in range(side * side)]
    edges = [(zones[at - 1], zone) for at, zone in enumerate(zones) if at % side]
    edges += zip(zones, zones[side:])

    teams, desks = [], {zone: rng.choice(spare_desks) for zone in zones}
    for (at, zone), _ in product(enumerate(zones), range(3)):
        noise = rng.choice(["normal", ["quiet", "normal", "loud", "normal"][at % side % 4]])
        people = rng.randint(3, 12)
        teams.append({"name": f"Team {len(teams)}", "people": people, "zone": zone, "noise": noise})
        desks[zone] += people

    names = [team["name"] for team in teams]
    return {
        "zones": [{"name": zone, "desks": desks[zone]} for zone in zones],
        "walkways": [{"between": edge, "meters": rng.randint(8, 25)} for edge in edges],
        "borders": edges,
        "teams": teams,
        "contacts": [
            {"between": rng.sample(names, 2), "trips": rng.randint(1, 50)} for _ in names * 2
        ],
    }


def walking(office, seats):
    zones = [zone["name"] for zone in office["zones"]]
    meters = {(a, b): 0 if a == b else float("inf") for a, b in product(zones, zones)}
    for walkway in office["walkways"]:
        a, b = walkway["between"]
        meters[a, b] = meters[b, a] = walkway["meters"]
    for via, a, b in product(zones, repeat=3):
        meters[a, b] = min(meters[a, b], meters[a, via] + meters[via, b])
    return sum(
        contact["trips"] * meters[tuple(seats[team] for team in contact["between"])]
        for contact in office["contacts"]
    )


def rows(table):
    return [re.split(r"  +", line.strip()) for line in table.splitlines()[1:]]


def run(office, max_moved):
    """Returns each layout's walking and people moved, the summary, and each team's zone."""
    with open("office.json", "w") as file:
        json.dump(office, file)
    options = ["--max-moved", str(max_moved), "--steps", "3000"]
    output = subprocess.check_output([os.environ["PROGRAM"], "office.json", *options], text=True)
    comparison, summary, plan = output.split("\n\n")

    scores = {row[0]: [int(cell.replace(",", "")) for cell in row[1:3]] for row in rows(comparison)}
    seats = {}
    for row in rows(plan):
        if row[0].startswith("Zone"):
            zone, _, *row = row
        if row:
            team = row[0].split(" (")[0]
            assert team not in seats
            seats[team] = zone
    return scores, summary, seats


def audit(office, max_moved):
    scores, summary, seats = run(office, max_moved)
    teams = office["teams"]
    today = {team["name"]: team["zone"] for team in teams}
    assert seats.keys() == today.keys()

    seated = Counter()
    for team in teams:
        seated[seats[team["name"]]] += team["people"]
    assert all(seated[zone["name"]] <= zone["desks"] for zone in office["zones"])

    quiet = {seats[team["name"]] for team in teams if team["noise"] == "quiet"}
    loud = {seats[team["name"]] for team in teams if team["noise"] == "loud"}
    for a, b in product(quiet, loud):
        assert a != b and (a, b) not in office["borders"] and (b, a) not in office["borders"]

    moved = sum(team["people"] for team in teams if seats[team["name"]] != team["zone"])
    assert moved <= max_moved
    assert summary.startswith(f"Accepted: Tabu search\nPeople moved: {moved} of ")
    assert scores["Today"] == [walking(office, today), 0]
    assert scores["Tabu search"] == [walking(office, seats), moved]
    assert scores["Tabu search"][0] < 0.9 * scores["Random swaps"][0], scores


audit(grid_office(side=10, spare_desks=range(5)), max_moved=700)
audit(grid_office(side=7, spare_desks=[0]), max_moved=400)  # Every desk is taken.
audit(grid_office(side=7, spare_desks=range(-2, 6)), max_moved=300)  # Some zones are overfull.
