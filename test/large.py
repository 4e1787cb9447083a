#!/usr/bin/env python3
"""Prints the working of an election far larger than any real one, and checks its council.

Then adopts a recount of it, on a terminal.
"""
import json
import os
import pty
import random
import re
import select
import subprocess
import termios
from collections import Counter
from fractions import Fraction

SEATS, MINIMUM, DEPARTURES = 1000, 400, 7500


def print_working(election):
    os.makedirs("large", exist_ok=True)
    with open("large/election.json", "w") as file:
        json.dump(election, file)
    return subprocess.check_output([os.environ["PROGRAM"], "large", "--print"], encoding="utf-8")


lists = [
    {
        "name": f"L{index}",
        "votes": 10**18 + index**3 * 10**12 + index,
        "candidates": [
            {"name": f"L{index}-{rank}", "gender": "woman" if index % 2 and rank >= 50 else "man"}
            for rank in range(3 if index % 10 == 0 else 100)
        ],
    }
    for index in range(100)
]
minimum = {"seats": MINIMUM, "same_list_rule": "R1", "next_quotient_rule": "R2"}
election = {"seats": SEATS, "minimum": minimum, "lists": lists}
working = print_working(election)

ranking = sorted(
    (-Fraction(entry["votes"], rank + 1), candidate["name"])
    for entry in lists
    for rank, candidate in enumerate(entry["candidates"])
)
assert re.findall(r"Seat \d+ goes to (\S+)", working) == [name for _, name in ranking[:SEATS]]

members = re.findall(r"^ *\d+  (L\S+) +(\w+)", working, re.MULTILINE)
assert len(members) == len(set(members)) == SEATS
assert sum(gender == "woman" for _, gender in members) == MINIMUM
assert len(re.findall(r"replaces \S+, under R[12]", working)) == MINIMUM

# The same election again, with thousands of departures. A plain version says who moves up.
sitting = [name for name, _ in members]
list_of = {person["name"]: entry["name"] for entry in lists for person in entry["candidates"]}
women = {
    person["name"] for entry in lists for person in entry["candidates"] if person["gender"] == "woman"
}
votes = {entry["name"]: entry["votes"] for entry in lists}
used = Counter(list_of[name] for _, name in ranking[:SEATS])
used.update(list_of[name] for name in re.findall(r": (\S+) replaces \S+, under R2", working))
waiting = [name for name in list_of if name not in sitting]


def successor(leaver):
    pool = waiting
    if len(women.intersection(sitting) - {leaver}) < MINIMUM:
        pool = [name for name in waiting if name in women] or waiting
    firsts = {list_of[name]: name for name in reversed(pool)}
    return firsts.get(list_of[leaver]) or firsts[
        max(firsts, key=lambda entry: Fraction(votes[entry], used[entry] + 1))
    ]


departures = random.Random(1).sample(sorted(list_of), DEPARTURES)
for leaver in departures:
    if leaver in waiting:
        waiting.remove(leaver)
        continue
    newcomer = successor(leaver)
    used[list_of[newcomer]] += list_of[newcomer] != list_of[leaver]
    sitting[sitting.index(leaver)] = newcomer
    waiting.remove(newcomer)

later = print_working({**election, "vacancy_rule": "R9", "departures": departures})
assert later.startswith(working)

today, substitutes = later.split("\nToday's council: ")[1].split("\nSubstitutes\n")
assert re.findall(r"^ *\d+  (L\S+)", today, re.MULTILINE) == sitting
assert re.findall(r"^ *\d+  (L\S+) +(\S+)", substitutes, re.MULTILINE) == [
    (member, successor(member)) for member in sitting
]


def type_on_terminal(exchanges):
    """Types each set of keys, and waits for the word that should follow."""
    terminal, its_end = pty.openpty()
    termios.tcsetwinsize(terminal, (24, 80))
    with subprocess.Popen([os.environ["PROGRAM"], "large"], stdin=its_end, stdout=its_end) as program:
        try:
            for keys, word in exchanges:
                os.write(terminal, keys.encode())
                output = b""
                while word.encode() not in output:
                    assert select.select([terminal], [], [], 60)[0], f"it didn't show {word}"
                    output += os.read(terminal, 65536)
        finally:
            program.kill()


# Three lists are recounted, with all those departures.
recounted = {0: 5, 1: 2**63 - 1, 99: 0}
trials = "".join("r" + "\x1b[B" * index + f"\r{figure}\r" for index, figure in recounted.items())
type_on_terminal([("", "quit"), (f"3{trials}a", "figures?"), ("y", "adopted,")])
with open("large/election.json") as file:
    adopted = json.load(file)
assert adopted["departures"] == departures
assert adopted["lists"] == [
    {**entry, "votes": recounted.get(index, entry["votes"])} for index, entry in enumerate(lists)
]
