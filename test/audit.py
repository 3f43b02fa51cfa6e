#!/usr/bin/env python3
"""Runs the built program on many offices, and audits every cell it prints against the office file.

This shares no code with the program or the old module, so it also covers reading and printing.
"""

import json
import os
import random
import re
import subprocess
import sys
from collections import namedtuple
from itertools import product

sys.dont_write_bytecode = True
import model
from model import people, seats_today, verdict, walking
from offices import grid_office, misplace, plant_groups, plant_needs, random_need, small_office

Score = namedtuple("Score", "walking moved rules")


def expected_needs(office, layouts):
    """The table of needs, for today's layout and the plan's, if there is one."""
    columns = [["Need"] + [need.wording for need in model.judge_all(office, layouts[0])]]
    for heading, seats in zip(["Today", "Plan"], layouts):
        outcomes = model.judge_all(office, seats)
        cells = [fact + ("" if met else " (broken)") for _, fact, met in outcomes]
        columns.append([heading, *cells])
    padded = [[cell.ljust(max(map(len, column))) for cell in column] for column in columns]
    return "".join("  ".join(row).rstrip() + "\n" for row in zip(*padded))


def expected_plan(office, seats):
    """The cells of the seating plan for a layout."""
    rows = []
    for zone in office["zones"]:
        teams = model.teams_in(office, seats, zone)
        heading = [zone["name"], f"{people(teams)} of {zone['desks']}"]
        if zone["desks"] and not teams:
            rows.append([*heading, "", "", ""])
        for team in teams:
            label = team["name"] + ("" if team["noise"] == "normal" else f" ({team['noise']})")
            origin = "" if team["zone"] == zone["name"] else team["zone"]
            rows.append([*heading, label, str(team["people"]), origin])
            heading = ["", ""]
    return rows


def read_scores(table):
    header, *rows = [re.split("  +", line) for line in table.splitlines()]
    assert header == ["Layout", "Meters a week", "People moved", "Rules"]
    assert [row[0] for row in rows] == ["Today", "Tabu search", "Random swaps"]
    return {
        name: Score(int(meters.replace(",", "")), int(moved.replace(",", "")), rules)
        for name, meters, moved, rules in rows
    }


def read_plan(table):
    """Cuts the rows by where the headings are, so a cell in the wrong column is noticed."""
    header, *lines = table.splitlines()
    headings = re.fullmatch("Zone +(Desks used) +(Team) +(People) +Moves from", header)
    cuts = [0, headings.start(1), headings.start(2), headings.start(3), headings.end(3), None]
    return [[line[start:end].strip() for start, end in zip(cuts, cuts[1:])] for line in lines]


def seats_in(rows):
    seats, zone = {}, None
    for heading, _, label, _, _ in rows:
        zone = heading or zone
        if label:
            seats[label.split(" (")[0]] = zone
    return seats


def audit(office, max_moved, steps, swaps=20_000, min_saving=0):
    """Returns the layouts' scores, and the name of the accepted one, if there is one."""
    with open("office.json", "w") as file:
        json.dump(office, file)
    options = ["--max-moved", str(max_moved), "--steps", str(steps), "--swaps", str(swaps)]
    options += ["--min-saving", str(min_saving)] if min_saving else []
    command = [os.environ["PROGRAM"], "office.json", *options]
    run = subprocess.run(command, capture_output=True, text=True)
    comparison, *presented = run.stdout.split("\n\n")

    scores = read_scores(comparison)
    needs = presented.pop() if office.get("needs") else None
    today = seats_today(office)
    assert scores["Today"] == Score(walking(office, today), 0, verdict(office, today))
    if scores["Today"].rules == "kept":
        for score in scores.values():
            assert scores["Today"].walking - score.walking >= min_saving * score.moved, scores

    allowed = [name for name, score in scores.items() if score.rules == "kept"]
    if not allowed:
        limit = model.counted(max_moved, "person", "people")
        message = f"neighbors: found no plan that keeps the rules and moves at most {limit}"
        message += model.reason_for_no_plan(office, max_moved) + "\n"
        assert (run.returncode, presented, run.stderr) == (1, [], message)
        assert all(score.rules.startswith("broken: ") for score in scores.values())
        assert needs is None or needs == expected_needs(office, [today])
        return scores, None

    assert (run.returncode, run.stderr) == (0, "")
    summary, plan = presented
    rows = read_plan(plan)
    seats = seats_in(rows)
    assert seats.keys() == today.keys()
    assert rows == expected_plan(office, seats)
    assert verdict(office, seats) == "kept"
    assert needs is None or needs == expected_needs(office, [today, seats])
    assert not min_saving or not list(model.moves_to_leave_out(office, seats, min_saving))

    # The movers go by the last column, so that's where the people moved are counted.
    moved = sum(int(size) for _, _, _, size, origin in rows if origin)
    assert moved <= max_moved
    accepted = min(allowed, key=lambda name: (scores[name].walking, scores[name].moved))
    assert scores[accepted] == Score(walking(office, seats), moved, "kept")
    assert summary.splitlines() == [
        f"Accepted: {accepted}",
        f"People moved: {moved} of {people(office['teams'])} (at most {max_moved} allowed)",
    ]
    return scores, accepted


def audit_large(office, max_moved):
    scores, accepted = audit(office, max_moved, steps=3000)
    assert accepted == "Tabu search"
    assert scores["Tabu search"].walking < 0.9 * scores["Random swaps"].walking, scores


if __name__ == "__main__":
    audit_large(grid_office(side=10, spare_desks=range(5)), max_moved=700)
    audit_large(grid_office(side=7, spare_desks=[0]), max_moved=400)  # Every desk is taken.
    audit_large(grid_office(side=7, spare_desks=range(-2, 6)), max_moved=300)  # Some are overfull.

    # There are more people than desks, so no plan exists.
    assert audit(grid_office(side=5, spare_desks=[-1, 0]), max_moved=999, steps=300)[1] is None

    # With no steps the tabu search stays put, which lets the random swaps win.
    outcomes = {
        audit(small_office(seed), max_moved=seed % 12, steps=steps, swaps=100)[1]
        for seed, steps in product(range(30), [0, 200])
    }
    assert outcomes == {"Today", "Tabu search", "Random swaps", None}, outcomes

    # A floor with no spare desk has a plan that moves three teams. A higher limit mustn't lose it.
    full = grid_office(side=4, spare_desks=[0], seed=30)
    for limit in misplace(full, count=3, seed=30), people(full["teams"]):
        assert audit(full, limit, steps=3000, swaps=0)[1], f"no plan if {limit} people may move"

    # Each of these floors is made from a layout that keeps the rules, so each has a plan.
    missed = []
    for seed in range(24):
        full = grid_office(side=4, spare_desks=[0], seed=seed)
        del full["contacts"][[15, 48, 96][seed % 3] :]
        misplace(full, count=[4, 8][seed % 2], seed=seed)
        if not audit(full, people(full["teams"]), steps=5000, swaps=0)[1]:
            missed.append(seed)
    assert not missed, f"no plan for the seeds {missed}"

    # So has a floor whose 300 teams are all new, and it takes a step to seat each of them.
    new = grid_office(side=10, spare_desks=range(3))
    new["zones"].append({"name": "Lobby", "desks": 0})
    new["walkways"].append({"between": ["Lobby", "Zone 0"], "meters": 5})
    for team in new["teams"]:
        team["zone"] = "Lobby"
    assert audit(new, people(new["teams"]), steps=1000, swaps=0)[1]

    # Small offices with a few needs, or an empty list of them.
    outcomes = set()
    for seed, steps in product(range(30), [0, 200]):
        small, rng = small_office(seed), random.Random(-seed)
        small["needs"] = [random_need(small, rng) for _ in range(seed % 4)]
        outcomes.add(audit(small, max_moved=seed % 17, steps=steps, swaps=100)[1])
    assert outcomes >= {"Tabu search", "Random swaps", None}, outcomes

    # Today breaks a dozen needs among 108 teams, or five groups among 95 can only move together.
    for seed in range(4):
        needy = grid_office(side=6, spare_desks=range(1 + seed), seed=seed)
        tied = grid_office(side=5, spare_desks=range(1 + seed), seed=seed)
        planted = [
            (needy, plant_needs(needy, broken=12, kept=20, seed=seed)),
            (tied, plant_groups(tied, seed)),
        ]
        for office, enough in planted:
            for limit in enough, people(office["teams"]):
                assert audit(office, limit, steps=2000, swaps=0)[1], f"no plan for {seed}, {limit}"
