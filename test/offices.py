"""Makes up offices for the scripts, in the form of the office file."""

import random
from itertools import combinations, product

from model import distances, judge, people, seats_today, teams_in


def grid_office(side, spare_desks, seed=None):
    """A square of zones with three teams in each. A zone's spare desks are one of those given."""
    rng = random.Random(side if seed is None else seed)
    zones = [f"Zone {number}" for number in range(side * side)]
    edges = [(zones[at - 1], zone) for at, zone in enumerate(zones) if at % side]
    edges += zip(zones, zones[side:])

    teams, desks = [], {zone: rng.choice(spare_desks) for zone in zones}
    for (at, zone), _ in product(enumerate(zones), range(3)):
        noise = rng.choice(["normal", ["quiet", "normal", "loud", "normal"][at % side % 4]])
        people = rng.randint(3, 12)
        teams.append({"name": f"Team {len(teams)}", "people": people, "zone": zone, "noise": noise})
        desks[zone] += people

    names = [team["name"] for team in teams]
    return {
        "zones": [{"name": zone, "desks": desks[zone]} for zone in zones],
        "walkways": [{"between": edge, "meters": rng.randint(8, 25)} for edge in edges],
        "borders": edges,
        "teams": teams,
        "contacts": [
            {"between": rng.sample(names, 2), "trips": rng.randint(1, 50)} for _ in names * 2
        ],
    }


def small_office(seed):
    """A few zones in a row. Some have no desks or no teams, and there's often no plan."""
    rng = random.Random(seed)
    zones = [f"Zone {number}" for number in range(5)]
    names = [f"Team {number}" for number in range(4)]
    edges = list(zip(zones, zones[1:]))
    return {
        "zones": [{"name": zone, "desks": rng.choice([0, 1, 9, 12, 15])} for zone in zones],
        "walkways": [{"between": edge, "meters": rng.randint(0, 90)} for edge in edges],
        "borders": rng.sample(edges, 3),
        "teams": [
            {
                "name": name,
                "people": rng.randint(1, 6),
                "zone": rng.choice(zones),
                "noise": rng.choice(["quiet", "normal", "normal", "loud"]),
            }
            for name in names
        ],
        "contacts": [{"between": rng.sample(names, 2), "trips": rng.randint(0, 20)} for _ in names],
    }


def misplace(office, count, seed):
    """Puts some teams in zones picked at random. Returns the people who'd move to undo that."""
    rng = random.Random(seed)
    teams = rng.sample(office["teams"], count)
    for team in teams:
        team["zone"] = rng.choice(office["zones"])["name"]
    return people(teams)


def random_need(office, rng):
    a, b = rng.sample([team["name"] for team in office["teams"]], 2)
    zones = rng.sample([zone["name"] for zone in office["zones"]], rng.randint(1, 3))
    meters = rng.choice([0, rng.randint(1, 90)])
    return rng.choice(
        [
            {"team": a, "only_in": zones},
            {"team": a, "never_in": zones},
            {"team": a, "alone": True},
            {"between": [a, b], "max_meters": meters // 2},
            {"between": [a, b], "min_meters": meters},
        ]
    )


def make_room(office, goal):
    """Adds the desks that a layout lacks. Returns the people that it moves."""
    for zone in office["zones"]:
        zone["desks"] = max(zone["desks"], people(teams_in(office, goal, zone)))
    return people(team for team in office["teams"] if goal[team["name"]] != team["zone"])


def plant_needs(office, broken, kept, seed):
    """Adds needs that some other layout meets. Returns the people who'd move to reach it."""
    rng = random.Random(seed)
    today, goal, meters = seats_today(office), seats_today(office), distances(office)
    for team in rng.sample([team for team in office["teams"] if team["noise"] == "normal"], 25):
        goal[team["name"]] = rng.choice(office["zones"])["name"]

    wanted, office["needs"] = {False: broken, True: kept}, []
    while any(wanted.values()):
        need = random_need(office, rng)
        is_met_today = judge(need, today, meters).is_met
        if wanted[is_met_today] and judge(need, goal, meters).is_met:
            wanted[is_met_today] -= 1
            office["needs"].append(need)
    return make_room(office, goal)


def plant_groups(office, seed):
    """Adds groups of tied teams, one of which has to move. Returns the people in them all."""
    rng = random.Random(seed)
    goal, office["needs"] = seats_today(office), []
    for size in range(2, 7):
        here, there = rng.sample(office["zones"], 2)
        names = [f"Group {size}.{member}" for member in range(size)]
        here["desks"] += 3 * size
        for name in names:
            office["teams"].append(
                {"name": name, "people": 3, "zone": here["name"], "noise": "normal"}
            )
            goal[name] = there["name"]
        for pair in combinations(names, 2):
            office["needs"].append({"between": pair, "max_meters": 0})
            office["contacts"].append({"between": pair, "trips": 50})
        office["needs"].append({"team": names[0], "only_in": [there["name"]]})
    return make_room(office, goal)
