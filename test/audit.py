"""Runs the built program, and audits every cell that it prints against the office file.

This shares no code with the program or the old module, so it also covers reading and printing.
"""

import json
import os
import re
import subprocess
from collections import namedtuple
from dataclasses import dataclass

import model
from model import people, seats_today, verdict, walking

Score = namedtuple("Score", "walking moved rules")


@dataclass
class Result:
    scores: dict[str, Score]  # by the layouts' names
    accepted: str | None  # the name of the one that became the plan

    @property
    def has_plan(self):
        return self.accepted is not None


def expected_needs(office, layouts):
    """The table of needs, for today's layout and the plan's, if there is one."""
    columns = [["Need"] + [need.wording for need in model.judge_all(office, layouts[0])]]
    for heading, seats in zip(["Today", "Plan"], layouts):
        outcomes = model.judge_all(office, seats)
        cells = [fact + ("" if met else " (broken)") for _, fact, met in outcomes]
        columns.append([heading, *cells])
    padded = [[cell.ljust(max(map(len, column))) for cell in column] for column in columns]
    return "".join("  ".join(row).rstrip() + "\n" for row in zip(*padded))


def expected_plan(office, seats):
    """The cells of the seating plan for a layout."""
    rows = []
    for zone in office["zones"]:
        teams = model.teams_in(office, seats, zone)
        heading = [zone["name"], f"{people(teams)} of {zone['desks']}"]
        if zone["desks"] and not teams:
            rows.append([*heading, "", "", ""])
        for team in teams:
            label = team["name"] + ("" if team["noise"] == "normal" else f" ({team['noise']})")
            origin = "" if team["zone"] == zone["name"] else team["zone"]
            rows.append([*heading, label, str(team["people"]), origin])
            heading = ["", ""]
    return rows


def read_scores(table):
    header, *rows = [re.split("  +", line) for line in table.splitlines()]
    assert header == ["Layout", "Meters a week", "People moved", "Rules"]
    assert [row[0] for row in rows] == ["Today", "Tabu search", "Random swaps"]
    return {
        name: Score(int(meters.replace(",", "")), int(moved.replace(",", "")), rules)
        for name, meters, moved, rules in rows
    }


def read_plan(table):
    """Cuts the rows by where the headings are, so a cell in the wrong column is noticed."""
    header, *lines = table.splitlines()
    headings = re.fullmatch("Zone +(Desks used) +(Team) +(People) +Moves from", header)
    cuts = [0, headings.start(1), headings.start(2), headings.start(3), headings.end(3), None]
    return [[line[start:end].strip() for start, end in zip(cuts, cuts[1:])] for line in lines]


def seats_in(rows):
    seats, zone = {}, None
    for heading, _, label, _, _ in rows:
        zone = heading or zone
        if label:
            seats[label.split(" (")[0]] = zone
    return seats


def run_program(office, max_moved, steps, swaps, min_saving):
    with open("office.json", "w") as file:
        json.dump(office, file)
    options = ["--max-moved", str(max_moved), "--steps", str(steps), "--swaps", str(swaps)]
    options += ["--min-saving", str(min_saving)] if min_saving else []
    command = [os.environ["PROGRAM"], "office.json", *options]
    return subprocess.run(command, capture_output=True, text=True)


def check_scores(office, scores, min_saving):
    """Today's row is true, and if today keeps the rules, each layout saves enough as a whole."""
    today = seats_today(office)
    assert scores["Today"] == Score(walking(office, today), 0, verdict(office, today))
    if scores["Today"].rules == "kept":
        for score in scores.values():
            assert scores["Today"].walking - score.walking >= min_saving * score.moved, scores


def accepted_layout(scores):
    """Names the layout that should be accepted, if any keeps the rules."""
    allowed = [name for name, score in scores.items() if score.rules == "kept"]
    return min(allowed, key=lambda name: (scores[name].walking, scores[name].moved), default=None)


def check_no_plan(office, max_moved, run, scores):
    limit = model.counted(max_moved, "person", "people")
    message = f"neighbors: found no plan that keeps the rules and moves at most {limit}"
    message += model.reason_for_no_plan(office, max_moved) + "\n"
    assert (run.returncode, run.stderr) == (1, message)
    assert all(score.rules.startswith("broken: ") for score in scores.values())


def check_plan(office, max_moved, min_saving, rows, score):
    """The plan's rows keep the rules and have this score. Returns their layout."""
    seats = seats_in(rows)
    assert seats.keys() == seats_today(office).keys()
    assert rows == expected_plan(office, seats)
    assert verdict(office, seats) == "kept"
    assert not list(model.moves_to_leave_out(office, seats, min_saving))

    # The movers go by the last column, so that's where the people moved are counted.
    moved = sum(int(size) for _, _, _, size, origin in rows if origin)
    assert moved <= max_moved
    assert score == Score(walking(office, seats), moved, "kept")
    return seats


def audit(office, max_moved, steps, swaps=20_000, min_saving=0):
    """Runs the program, checks all that it prints, and returns a Result."""
    run = run_program(office, max_moved, steps, swaps, min_saving)
    comparison, *presented = run.stdout.split("\n\n")
    needs = presented.pop() if office.get("needs") else None
    scores = read_scores(comparison)
    check_scores(office, scores, min_saving)

    layouts = [seats_today(office)]
    accepted = accepted_layout(scores)
    if accepted:
        assert (run.returncode, run.stderr) == (0, "")
        summary, plan = presented
        score = scores[accepted]
        layouts.append(check_plan(office, max_moved, min_saving, read_plan(plan), score))
        everyone = people(office["teams"])
        assert summary.splitlines() == [
            f"Accepted: {accepted}",
            f"People moved: {score.moved} of {everyone} (at most {max_moved} allowed)",
        ]
    else:
        assert presented == []
        check_no_plan(office, max_moved, run, scores)

    assert needs is None or needs == expected_needs(office, layouts)
    return Result(scores, accepted)
