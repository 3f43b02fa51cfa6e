#!/usr/bin/env python3
"""Runs the built program on many offices, and audits every cell it prints against the office file.

This shares no code with the program or the old module, so it also covers reading and printing.
"""

import json
import os
import random
import re
import subprocess
from collections import namedtuple
from itertools import combinations, product

Score = namedtuple("Score", "walking moved rules")
Outcome = namedtuple("Outcome", "wording fact is_met")


def grid_office(side, spare_desks, seed=None):
    """A square of zones with three teams in each. A zone's spare desks are one of those given."""
    rng = random.Random(side if seed is None else seed)
    zones = [f"Zone {number}" for number in range(side * side)]
    edges = [(zones[at - 1], zone) for at, zone in enumerate(zones) if at % side]
    edges += zip(zones, zones[side:])

    teams, desks = [], {zone: rng.choice(spare_desks) for zone in zones}
    for (at, zone), _ in product(enumerate(zones), range(3)):
        noise = rng.choice(["normal", ["quiet", "normal", "loud", "normal"][at % side % 4]])
        people = rng.randint(3, 12)
        teams.append({"name": f"Team {len(teams)}", "people": people, "zone": zone, "noise": noise})
        desks[zone] += people

    names = [team["name"] for team in teams]
    return {
        "zones": [{"name": zone, "desks": desks[zone]} for zone in zones],
        "walkways": [{"between": edge, "meters": rng.randint(8, 25)} for edge in edges],
        "borders": edges,
        "teams": teams,
        "contacts": [
            {"between": rng.sample(names, 2), "trips": rng.randint(1, 50)} for _ in names * 2
        ],
    }


def misplace(office, count, seed):
    """Puts some teams in zones picked at random. Returns the people who'd move to undo that."""
    rng = random.Random(seed)
    teams = rng.sample(office["teams"], count)
    for team in teams:
        team["zone"] = rng.choice(office["zones"])["name"]
    return people(teams)


def small_office(seed):
    """A few zones in a row. Some have no desks or no teams, and there's often no plan."""
    rng = random.Random(seed)
    zones = [f"Zone {number}" for number in range(5)]
    names = [f"Team {number}" for number in range(4)]
    edges = list(zip(zones, zones[1:]))
    return {
        "zones": [{"name": zone, "desks": rng.choice([0, 1, 9, 12, 15])} for zone in zones],
        "walkways": [{"between": edge, "meters": rng.randint(0, 90)} for edge in edges],
        "borders": rng.sample(edges, 3),
        "teams": [
            {
                "name": name,
                "people": rng.randint(1, 6),
                "zone": rng.choice(zones),
                "noise": rng.choice(["quiet", "normal", "normal", "loud"]),
            }
            for name in names
        ],
        "contacts": [{"between": rng.sample(names, 2), "trips": rng.randint(0, 20)} for _ in names],
    }


def seats_today(office):
    return {team["name"]: team["zone"] for team in office["teams"]}


def random_need(office, rng):
    a, b = rng.sample([team["name"] for team in office["teams"]], 2)
    zones = rng.sample([zone["name"] for zone in office["zones"]], rng.randint(1, 3))
    meters = rng.choice([0, rng.randint(1, 90)])
    return rng.choice(
        [
            {"team": a, "only_in": zones},
            {"team": a, "never_in": zones},
            {"team": a, "alone": True},
            {"between": [a, b], "max_meters": meters // 2},
            {"between": [a, b], "min_meters": meters},
        ]
    )


def make_room(office, goal):
    """Adds the desks that a layout lacks. Returns the people that it moves."""
    for zone in office["zones"]:
        zone["desks"] = max(zone["desks"], people(teams_in(office, goal, zone)))
    return people(team for team in office["teams"] if goal[team["name"]] != team["zone"])


def plant_needs(office, broken, kept, seed):
    """Adds needs that some other layout meets. Returns the people who'd move to reach it."""
    rng = random.Random(seed)
    today, goal, meters = seats_today(office), seats_today(office), distances(office)
    for team in rng.sample([team for team in office["teams"] if team["noise"] == "normal"], 25):
        goal[team["name"]] = rng.choice(office["zones"])["name"]

    wanted, office["needs"] = {False: broken, True: kept}, []
    while any(wanted.values()):
        need = random_need(office, rng)
        is_met_today = judge(need, today, meters).is_met
        if wanted[is_met_today] and judge(need, goal, meters).is_met:
            wanted[is_met_today] -= 1
            office["needs"].append(need)
    return make_room(office, goal)


def plant_groups(office, seed):
    """Adds groups of tied teams, one of which has to move. Returns the people in them all."""
    rng = random.Random(seed)
    goal, office["needs"] = seats_today(office), []
    for size in range(2, 7):
        here, there = rng.sample(office["zones"], 2)
        names = [f"Group {size}.{member}" for member in range(size)]
        here["desks"] += 3 * size
        for name in names:
            office["teams"].append(
                {"name": name, "people": 3, "zone": here["name"], "noise": "normal"}
            )
            goal[name] = there["name"]
        for pair in combinations(names, 2):
            office["needs"].append({"between": pair, "max_meters": 0})
            office["contacts"].append({"between": pair, "trips": 50})
        office["needs"].append({"team": names[0], "only_in": [there["name"]]})
    return make_room(office, goal)


def distances(office):
    zones = [zone["name"] for zone in office["zones"]]
    meters = {(a, b): 0 if a == b else float("inf") for a, b in product(zones, zones)}
    for walkway in office["walkways"]:
        a, b = walkway["between"]
        meters[a, b] = meters[b, a] = walkway["meters"]
    for via, a, b in product(zones, repeat=3):
        meters[a, b] = min(meters[a, b], meters[a, via] + meters[via, b])
    return meters


def walking(office, seats, meters=None):
    meters = meters or distances(office)
    return sum(
        contact["trips"] * meters[tuple(seats[team] for team in contact["between"])]
        for contact in office["contacts"]
    )


def counted(number, one, many):
    return f"{number:,} {one if number == 1 else many}"


def teams_in(office, seats, zone):
    return [team for team in office["teams"] if seats[team["name"]] == zone["name"]]


def people(teams):
    return sum(team["people"] for team in teams)


def judge(need, seats, meters):
    if "between" in need:
        a, b = need["between"]
        walk = meters[seats[a], seats[b]]
        if "max_meters" in need:
            limit = need["max_meters"]
            return Outcome(f"{a} at most {limit:,} m from {b}", f"{walk:,} m", walk <= limit)
        limit = need["min_meters"]
        return Outcome(f"{a} at least {limit:,} m from {b}", f"{walk:,} m", walk >= limit)

    team = need["team"]
    zone = seats[team]
    if zones := need.get("only_in"):
        return Outcome(f"{team} only in {' or '.join(zones)}", zone, zone in zones)
    if zones := need.get("never_in"):
        return Outcome(f"{team} never in {' or '.join(zones)}", zone, zone not in zones)
    is_alone = list(seats.values()).count(zone) == 1
    return Outcome(f"{team} alone", "alone" if is_alone else "shared", is_alone)


def judge_all(office, seats):
    if not office.get("needs"):
        return []
    meters = distances(office)
    return [judge(need, seats, meters) for need in office["needs"]]


def expected_needs(office, layouts):
    """The table of needs, for today's layout and the plan's, if there is one."""
    columns = [["Need"] + [need.wording for need in judge_all(office, layouts[0])]]
    for heading, seats in zip(["Today", "Plan"], layouts):
        cells = [fact + ("" if met else " (broken)") for _, fact, met in judge_all(office, seats)]
        columns.append([heading, *cells])
    padded = [[cell.ljust(max(map(len, column))) for cell in column] for column in columns]
    return "".join("  ".join(row).rstrip() + "\n" for row in zip(*padded))


def reason_for_no_plan(office, max_moved):
    leaving = 0
    for team in office["teams"]:
        usable = {zone["name"] for zone in office["zones"]}
        for need in office.get("needs", []):
            if need.get("team") == team["name"]:
                usable &= set(need.get("only_in", usable)) - set(need.get("never_in", []))
        desks = [zone["desks"] for zone in office["zones"] if zone["name"] in usable]
        if team["people"] > max(desks, default=0):
            return f"; no zone that {team['name']} may use seats {team['people']:,}"
        if team["zone"] not in usable:
            leaving += team["people"]
    if leaving > max_moved:
        return f"; the needs move at least {leaving:,}"
    return "; the search may have missed one, so try another --seed or a higher --max-moved"


def verdict(office, seats):
    """Words the first rule about desks, noise or needs that a layout breaks."""
    for zone in office["zones"]:
        seated = people(teams_in(office, seats, zone))
        if seated > zone["desks"]:
            desks = counted(zone["desks"], "desk", "desks")
            return f"broken: {zone['name']} has {counted(seated, 'person', 'people')} and {desks}"

    quiet = [team["name"] for team in office["teams"] if team["noise"] == "quiet"]
    loud = [team["name"] for team in office["teams"] if team["noise"] == "loud"]
    borders = {frozenset(border) for border in office["borders"]}
    for a, b in product(quiet, loud):
        if seats[a] == seats[b] or frozenset([seats[a], seats[b]]) in borders:
            return f"broken: {a} (quiet) borders {b} (loud)"

    unmet = [need.wording for need in judge_all(office, seats) if not need.is_met]
    return f"broken: needs {unmet[0]}" if unmet else "kept"


def moves_to_leave_out(office, seats, min_saving):
    """Each team, and each two, that could stay with the rules kept, and that save too little."""
    meters = distances(office)
    planned = walking(office, seats, meters)
    movers = [team for team in office["teams"] if seats[team["name"]] != team["zone"]]
    for teams in [*combinations(movers, 1), *combinations(movers, 2)]:
        staying = seats | {team["name"]: team["zone"] for team in teams}
        saving = walking(office, staying, meters) - planned
        if saving < max(min_saving * people(teams), 1) and verdict(office, staying) == "kept":
            yield teams


def expected_plan(office, seats):
    """The cells of the seating plan for a layout."""
    rows = []
    for zone in office["zones"]:
        teams = teams_in(office, seats, zone)
        heading = [zone["name"], f"{people(teams)} of {zone['desks']}"]
        if zone["desks"] and not teams:
            rows.append([*heading, "", "", ""])
        for team in teams:
            label = team["name"] + ("" if team["noise"] == "normal" else f" ({team['noise']})")
            origin = "" if team["zone"] == zone["name"] else team["zone"]
            rows.append([*heading, label, str(team["people"]), origin])
            heading = ["", ""]
    return rows


def read_scores(table):
    header, *rows = [re.split("  +", line) for line in table.splitlines()]
    assert header == ["Layout", "Meters a week", "People moved", "Rules"]
    assert [row[0] for row in rows] == ["Today", "Tabu search", "Random swaps"]
    return {
        name: Score(int(meters.replace(",", "")), int(moved.replace(",", "")), rules)
        for name, meters, moved, rules in rows
    }


def read_plan(table):
    """Cuts the rows by where the headings are, so a cell in the wrong column is noticed."""
    header, *lines = table.splitlines()
    headings = re.fullmatch("Zone +(Desks used) +(Team) +(People) +Moves from", header)
    cuts = [0, headings.start(1), headings.start(2), headings.start(3), headings.end(3), None]
    return [[line[start:end].strip() for start, end in zip(cuts, cuts[1:])] for line in lines]


def seats_in(rows):
    seats, zone = {}, None
    for heading, _, label, _, _ in rows:
        zone = heading or zone
        if label:
            seats[label.split(" (")[0]] = zone
    return seats


def audit(office, max_moved, steps, swaps=20_000, min_saving=0):
    """Returns the layouts' scores, and the name of the accepted one, if there is one."""
    with open("office.json", "w") as file:
        json.dump(office, file)
    options = ["--max-moved", str(max_moved), "--steps", str(steps), "--swaps", str(swaps)]
    options += ["--min-saving", str(min_saving)] if min_saving else []
    command = [os.environ["PROGRAM"], "office.json", *options]
    run = subprocess.run(command, capture_output=True, text=True)
    comparison, *presented = run.stdout.split("\n\n")

    scores = read_scores(comparison)
    needs = presented.pop() if office.get("needs") else None
    today = seats_today(office)
    assert scores["Today"] == Score(walking(office, today), 0, verdict(office, today))
    if scores["Today"].rules == "kept":
        for score in scores.values():
            assert scores["Today"].walking - score.walking >= min_saving * score.moved, scores

    allowed = [name for name, score in scores.items() if score.rules == "kept"]
    if not allowed:
        limit = counted(max_moved, "person", "people")
        message = f"neighbors: found no plan that keeps the rules and moves at most {limit}"
        message += reason_for_no_plan(office, max_moved) + "\n"
        assert (run.returncode, presented, run.stderr) == (1, [], message)
        assert all(score.rules.startswith("broken: ") for score in scores.values())
        assert needs is None or needs == expected_needs(office, [today])
        return scores, None

    assert (run.returncode, run.stderr) == (0, "")
    summary, plan = presented
    rows = read_plan(plan)
    seats = seats_in(rows)
    assert seats.keys() == today.keys()
    assert rows == expected_plan(office, seats)
    assert verdict(office, seats) == "kept"
    assert needs is None or needs == expected_needs(office, [today, seats])
    assert not min_saving or not list(moves_to_leave_out(office, seats, min_saving))

    # The movers go by the last column, so that's where the people moved are counted.
    moved = sum(int(size) for _, _, _, size, origin in rows if origin)
    assert moved <= max_moved
    accepted = min(allowed, key=lambda name: (scores[name].walking, scores[name].moved))
    assert scores[accepted] == Score(walking(office, seats), moved, "kept")
    assert summary.splitlines() == [
        f"Accepted: {accepted}",
        f"People moved: {moved} of {people(office['teams'])} (at most {max_moved} allowed)",
    ]
    return scores, accepted


def audit_large(office, max_moved):
    scores, accepted = audit(office, max_moved, steps=3000)
    assert accepted == "Tabu search"
    assert scores["Tabu search"].walking < 0.9 * scores["Random swaps"].walking, scores


if __name__ == "__main__":
    audit_large(grid_office(side=10, spare_desks=range(5)), max_moved=700)
    audit_large(grid_office(side=7, spare_desks=[0]), max_moved=400)  # Every desk is taken.
    audit_large(grid_office(side=7, spare_desks=range(-2, 6)), max_moved=300)  # Some are overfull.

    # There are more people than desks, so no plan exists.
    assert audit(grid_office(side=5, spare_desks=[-1, 0]), max_moved=999, steps=300)[1] is None

    # With no steps the tabu search stays put, which lets the random swaps win.
    outcomes = {
        audit(small_office(seed), max_moved=seed % 12, steps=steps, swaps=100)[1]
        for seed, steps in product(range(30), [0, 200])
    }
    assert outcomes == {"Today", "Tabu search", "Random swaps", None}, outcomes

    # A floor with no spare desk has a plan that moves three teams. A higher limit mustn't lose it.
    full = grid_office(side=4, spare_desks=[0], seed=30)
    for limit in misplace(full, count=3, seed=30), people(full["teams"]):
        assert audit(full, limit, steps=3000, swaps=0)[1], f"no plan if {limit} people may move"

    # Each of these floors is made from a layout that keeps the rules, so each has a plan.
    missed = []
    for seed in range(24):
        full = grid_office(side=4, spare_desks=[0], seed=seed)
        del full["contacts"][[15, 48, 96][seed % 3] :]
        misplace(full, count=[4, 8][seed % 2], seed=seed)
        if not audit(full, people(full["teams"]), steps=5000, swaps=0)[1]:
            missed.append(seed)
    assert not missed, f"no plan for the seeds {missed}"

    # So has a floor whose 300 teams are all new, and it takes a step to seat each of them.
    new = grid_office(side=10, spare_desks=range(3))
    new["zones"].append({"name": "Lobby", "desks": 0})
    new["walkways"].append({"between": ["Lobby", "Zone 0"], "meters": 5})
    for team in new["teams"]:
        team["zone"] = "Lobby"
    assert audit(new, people(new["teams"]), steps=1000, swaps=0)[1]

    # Small offices with a few needs, or an empty list of them.
    outcomes = set()
    for seed, steps in product(range(30), [0, 200]):
        small, rng = small_office(seed), random.Random(-seed)
        small["needs"] = [random_need(small, rng) for _ in range(seed % 4)]
        outcomes.add(audit(small, max_moved=seed % 17, steps=steps, swaps=100)[1])
    assert outcomes >= {"Tabu search", "Random swaps", None}, outcomes

    # Today breaks a dozen needs among 108 teams, or five groups among 95 can only move together.
    for seed in range(4):
        needy = grid_office(side=6, spare_desks=range(1 + seed), seed=seed)
        tied = grid_office(side=5, spare_desks=range(1 + seed), seed=seed)
        planted = [
            (needy, plant_needs(needy, broken=12, kept=20, seed=seed)),
            (tied, plant_groups(tied, seed)),
        ]
        for office, enough in planted:
            for limit in enough, people(office["teams"]):
                assert audit(office, limit, steps=2000, swaps=0)[1], f"no plan for {seed}, {limit}"
