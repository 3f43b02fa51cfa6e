"""Works out from the office file what a layout comes to, and which rules it keeps.

A layout is given as `seats`, which has each team's zone by name. This shares no code with the
program or the old module.
"""

from collections import namedtuple
from itertools import combinations, product

Outcome = namedtuple("Outcome", "wording fact is_met")


def seats_today(office):
    return {team["name"]: team["zone"] for team in office["teams"]}


def teams_in(office, seats, zone):
    return [team for team in office["teams"] if seats[team["name"]] == zone["name"]]


def people(teams):
    return sum(team["people"] for team in teams)


def counted(number, one, many):
    return f"{number:,} {one if number == 1 else many}"


def distances(office):
    zones = [zone["name"] for zone in office["zones"]]
    meters = {(a, b): 0 if a == b else float("inf") for a, b in product(zones, zones)}
    for walkway in office["walkways"]:
        a, b = walkway["between"]
        meters[a, b] = meters[b, a] = walkway["meters"]
    for via, a, b in product(zones, repeat=3):
        meters[a, b] = min(meters[a, b], meters[a, via] + meters[via, b])
    return meters


def walking(office, seats, meters=None):
    meters = meters or distances(office)
    return sum(
        contact["trips"] * meters[tuple(seats[team] for team in contact["between"])]
        for contact in office["contacts"]
    )


def judge(need, seats, meters):
    if "between" in need:
        a, b = need["between"]
        walk = meters[seats[a], seats[b]]
        if "max_meters" in need:
            limit = need["max_meters"]
            return Outcome(f"{a} at most {limit:,} m from {b}", f"{walk:,} m", walk <= limit)
        limit = need["min_meters"]
        return Outcome(f"{a} at least {limit:,} m from {b}", f"{walk:,} m", walk >= limit)

    team = need["team"]
    zone = seats[team]
    if zones := need.get("only_in"):
        return Outcome(f"{team} only in {' or '.join(zones)}", zone, zone in zones)
    if zones := need.get("never_in"):
        return Outcome(f"{team} never in {' or '.join(zones)}", zone, zone not in zones)
    is_alone = list(seats.values()).count(zone) == 1
    return Outcome(f"{team} alone", "alone" if is_alone else "shared", is_alone)


def judge_all(office, seats):
    if not office.get("needs"):
        return []
    meters = distances(office)
    return [judge(need, seats, meters) for need in office["needs"]]


def verdict(office, seats):
    """Words the first rule about desks, noise or needs that a layout breaks."""
    for zone in office["zones"]:
        seated = people(teams_in(office, seats, zone))
        if seated > zone["desks"]:
            desks = counted(zone["desks"], "desk", "desks")
            return f"broken: {zone['name']} has {counted(seated, 'person', 'people')} and {desks}"

    quiet = [team["name"] for team in office["teams"] if team["noise"] == "quiet"]
    loud = [team["name"] for team in office["teams"] if team["noise"] == "loud"]
    borders = {frozenset(border) for border in office["borders"]}
    for a, b in product(quiet, loud):
        if seats[a] == seats[b] or frozenset([seats[a], seats[b]]) in borders:
            return f"broken: {a} (quiet) borders {b} (loud)"

    unmet = [need.wording for need in judge_all(office, seats) if not need.is_met]
    return f"broken: needs {unmet[0]}" if unmet else "kept"


def moves_to_leave_out(office, seats, min_saving):
    """Each team, and each two, that could stay with the rules kept, and that save too little."""
    meters = distances(office)
    planned = walking(office, seats, meters)
    movers = [team for team in office["teams"] if seats[team["name"]] != team["zone"]]

    # New teams can't stay in a zone with no desks, and hundreds of them would make too many pairs.
    with_desks = {zone["name"] for zone in office["zones"] if zone["desks"]}
    movers = [team for team in movers if team["zone"] in with_desks]
    for teams in [*combinations(movers, 1), *combinations(movers, 2)]:
        staying = seats | {team["name"]: team["zone"] for team in teams}
        saving = walking(office, staying, meters) - planned
        if saving < max(min_saving * people(teams), 1) and verdict(office, staying) == "kept":
            yield teams


def reason_for_no_plan(office, max_moved):
    leaving = 0
    for team in office["teams"]:
        usable = {zone["name"] for zone in office["zones"]}
        for need in office.get("needs", []):
            if need.get("team") == team["name"]:
                usable &= set(need.get("only_in", usable)) - set(need.get("never_in", []))
        desks = [zone["desks"] for zone in office["zones"] if zone["name"] in usable]
        if team["people"] > max(desks, default=0):
            return f"; no zone that {team['name']} may use seats {team['people']:,}"
        if team["zone"] not in usable:
            leaving += team["people"]
    if leaving > max_moved:
        return f"; the needs move at least {leaving:,}"
    return "; the search may have missed one, so try another --seed or a higher --max-moved"
