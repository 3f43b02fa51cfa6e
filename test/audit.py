#!/usr/bin/env python3
"""Runs the built program on many offices, and audits every cell it prints against the office file.

This shares no code with the program or the old module, so it also covers reading and printing.
"""

import json
import os
import random
import re
import subprocess
from collections import namedtuple
from itertools import product

Score = namedtuple("Score", "walking moved rules")


def grid_office(side, spare_desks, seed=None):
    """A square of zones with three teams in each. A zone's spare desks are one of those given."""
    rng = random.Random(side if seed is None else seed)
    zones = [f"Zone {number}" for number in range(side * side)]
    edges = [(zones[at - 1], zone) for at, zone in enumerate(zones) if at % side]
    edges += zip(zones, zones[side:])

    teams, desks = [], {zone: rng.choice(spare_desks) for zone in zones}
    for (at, zone), _ in product(enumerate(zones), range(3)):
        noise = rng.choice(["normal", ["quiet", "normal", "loud", "normal"][at % side % 4]])
        people = rng.randint(3, 12)
        teams.append({"name": f"Team {len(teams)}", "people": people, "zone": zone, "noise": noise})
        desks[zone] += people

    names = [team["name"] for team in teams]
    return {
        "zones": [{"name": zone, "desks": desks[zone]} for zone in zones],
        "walkways": [{"between": edge, "meters": rng.randint(8, 25)} for edge in edges],
        "borders": edges,
        "teams": teams,
        "contacts": [
            {"between": rng.sample(names, 2), "trips": rng.randint(1, 50)} for _ in names * 2
        ],
    }


def misplace(office, count, seed):
    """Puts some teams in zones picked at random. Returns the people who'd move to undo that."""
    rng = random.Random(seed)
    teams = rng.sample(office["teams"], count)
    for team in teams:
        team["zone"] = rng.choice(office["zones"])["name"]
    return people(teams)


def small_office(seed):
    """A few zones in a row. Some have no desks or no teams, and there's often no plan."""
    rng = random.Random(seed)
    zones = [f"Zone {number}" for number in range(5)]
    names = [f"Team {number}" for number in range(4)]
    edges = list(zip(zones, zones[1:]))
    return {
        "zones": [{"name": zone, "desks": rng.choice([0, 1, 9, 12, 15])} for zone in zones],
        "walkways": [{"between": edge, "meters": rng.randint(0, 90)} for edge in edges],
        "borders": rng.sample(edges, 3),
        "teams": [
            {
                "name": name,
                "people": rng.randint(1, 6),
                "zone": rng.choice(zones),
                "noise": rng.choice(["quiet", "normal", "normal", "loud"]),
            }
            for name in names
        ],
        "contacts": [{"between": rng.sample(names, 2), "trips": rng.randint(0, 20)} for _ in names],
    }


def walking(office, seats):
    zones = [zone["name"] for zone in office["zones"]]
    meters = {(a, b): 0 if a == b else float("inf") for a, b in product(zones, zones)}
    for walkway in office["walkways"]:
        a, b = walkway["between"]
        meters[a, b] = meters[b, a] = walkway["meters"]
    for via, a, b in product(zones, repeat=3):
        meters[a, b] = min(meters[a, b], meters[a, via] + meters[via, b])
    return sum(
        contact["trips"] * meters[tuple(seats[team] for team in contact["between"])]
        for contact in office["contacts"]
    )


def counted(number, one, many):
    return f"{number:,} {one if number == 1 else many}"


def teams_in(office, seats, zone):
    return [team for team in office["teams"] if seats[team["name"]] == zone["name"]]


def people(teams):
    return sum(team["people"] for team in teams)


def verdict(office, seats):
    """Words the first rule about desks or noise that a layout breaks."""
    for zone in office["zones"]:
        seated = people(teams_in(office, seats, zone))
        if seated > zone["desks"]:
            desks = counted(zone["desks"], "desk", "desks")
            return f"broken: {zone['name']} has {counted(seated, 'person', 'people')} and {desks}"

    quiet = [team["name"] for team in office["teams"] if team["noise"] == "quiet"]
    loud = [team["name"] for team in office["teams"] if team["noise"] == "loud"]
    borders = {frozenset(border) for border in office["borders"]}
    for a, b in product(quiet, loud):
        if seats[a] == seats[b] or frozenset([seats[a], seats[b]]) in borders:
            return f"broken: {a} (quiet) borders {b} (loud)"
    return "kept"


def expected_plan(office, seats):
    """The cells of the seating plan for a layout."""
    rows = []
    for zone in office["zones"]:
        teams = teams_in(office, seats, zone)
        heading = [zone["name"], f"{people(teams)} of {zone['desks']}"]
        if zone["desks"] and not teams:
            rows.append([*heading, "", "", ""])
        for team in teams:
            label = team["name"] + ("" if team["noise"] == "normal" else f" ({team['noise']})")
            origin = "" if team["zone"] == zone["name"] else team["zone"]
            rows.append([*heading, label, str(team["people"]), origin])
            heading = ["", ""]
    return rows


def read_scores(table):
    header, *rows = [re.split("  +", line) for line in table.splitlines()]
    assert header == ["Layout", "Meters a week", "People moved", "Rules"]
    assert [row[0] for row in rows] == ["Today", "Tabu search", "Random swaps"]
    return {
        name: Score(int(meters.replace(",", "")), int(moved.replace(",", "")), rules)
        for name, meters, moved, rules in rows
    }


def read_plan(table):
    """Cuts the rows by where the headings are, so a cell in the wrong column is noticed."""
    header, *lines = table.splitlines()
    headings = re.fullmatch("Zone +(Desks used) +(Team) +(People) +Moves from", header)
    cuts = [0, headings.start(1), headings.start(2), headings.start(3), headings.end(3), None]
    return [[line[start:end].strip() for start, end in zip(cuts, cuts[1:])] for line in lines]


def seats_in(rows):
    seats, zone = {}, None
    for heading, _, label, _, _ in rows:
        zone = heading or zone
        if label:
            seats[label.split(" (")[0]] = zone
    return seats


def audit(office, max_moved, steps, swaps=20_000):
    """Returns the layouts' scores, and the name of the accepted one, if there is one."""
    with open("office.json", "w") as file:
        json.dump(office, file)
    options = ["--max-moved", str(max_moved), "--steps", str(steps), "--swaps", str(swaps)]
    command = [os.environ["PROGRAM"], "office.json", *options]
    run = subprocess.run(command, capture_output=True, text=True)
    comparison, *presented = run.stdout.split("\n\n")

    scores = read_scores(comparison)
    today = {team["name"]: team["zone"] for team in office["teams"]}
    assert scores["Today"] == Score(walking(office, today), 0, verdict(office, today))

    allowed = [name for name, score in scores.items() if score.rules == "kept"]
    if not allowed:
        limit = counted(max_moved, "person", "people")
        message = f"neighbors: found no plan that keeps the rules and moves at most {limit}\n"
        assert (run.returncode, presented, run.stderr) == (1, [], message)
        assert all(score.rules.startswith("broken: ") for score in scores.values())
        return scores, None

    assert (run.returncode, run.stderr) == (0, "")
    summary, plan = presented
    rows = read_plan(plan)
    seats = seats_in(rows)
    assert seats.keys() == today.keys()
    assert rows == expected_plan(office, seats)
    assert verdict(office, seats) == "kept"

    # The movers go by the last column, so that's where the people moved are counted.
    moved = sum(int(size) for _, _, _, size, origin in rows if origin)
    assert moved <= max_moved
    accepted = min(allowed, key=lambda name: (scores[name].walking, scores[name].moved))
    assert scores[accepted] == Score(walking(office, seats), moved, "kept")
    assert summary.splitlines() == [
        f"Accepted: {accepted}",
        f"People moved: {moved} of {people(office['teams'])} (at most {max_moved} allowed)",
    ]
    return scores, accepted


def audit_large(office, max_moved):
    scores, accepted = audit(office, max_moved, steps=3000)
    assert accepted == "Tabu search"
    assert scores["Tabu search"].walking < 0.9 * scores["Random swaps"].walking, scores


audit_large(grid_office(side=10, spare_desks=range(5)), max_moved=700)
audit_large(grid_office(side=7, spare_desks=[0]), max_moved=400)  # Every desk is taken.
audit_large(grid_office(side=7, spare_desks=range(-2, 6)), max_moved=300)  # Some are overfull.

# There are more people than desks, so no plan exists.
assert audit(grid_office(side=5, spare_desks=[-1, 0]), max_moved=999, steps=300)[1] is None

# With no steps the tabu search stays put, which lets the random swaps win.
outcomes = {
    audit(small_office(seed), max_moved=seed % 12, steps=steps, swaps=100)[1]
    for seed, steps in product(range(30), [0, 200])
}
assert outcomes == {"Today", "Tabu search", "Random swaps", None}, outcomes

# A floor with no spare desk has a plan that moves three teams. A higher limit mustn't lose it.
full = grid_office(side=4, spare_desks=[0], seed=30)
for limit in misplace(full, count=3, seed=30), people(full["teams"]):
    assert audit(full, limit, steps=3000, swaps=0)[1], f"no plan if {limit} people may move"

# Each of these floors is made from a layout that keeps the rules, so each has a plan.
missed = []
for seed in range(24):
    full = grid_office(side=4, spare_desks=[0], seed=seed)
    del full["contacts"][[15, 48, 96][seed % 3] :]
    misplace(full, count=[4, 8][seed % 2], seed=seed)
    if not audit(full, people(full["teams"]), steps=5000, swaps=0)[1]:
        missed.append(seed)
assert not missed, f"no plan for the seeds {missed}"

# So has a floor whose 300 teams are all new, and it takes a step to seat each of them.
new = grid_office(side=10, spare_desks=range(3))
new["zones"].append({"name": "Lobby", "desks": 0})
new["walkways"].append({"between": ["Lobby", "Zone 0"], "meters": 5})
for team in new["teams"]:
    team["zone"] = "Lobby"
assert audit(new, people(new["teams"]), steps=1000, swaps=0)[1]
