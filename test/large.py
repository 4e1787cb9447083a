#!/usr/bin/env python3
"""Prints the working of an election far larger than any real one, and checks its council."""
import json
import os
import re
import subprocess
from fractions import Fraction

SEATS, MINIMUM = 1000, 400

lists = [
    {
        "name": f"L{index}",
        "votes": 10**18 + index**3 * 10**12 + index,
        "candidates": [
            {"name": f"L{index}-{rank}", "gender": "woman" if index % 2 and rank >= 50 else "man"}
            for rank in range(3 if index % 10 == 0 else 100)
        ],
    }
    for index in range(100)
]
minimum = {"seats": MINIMUM, "same_list_rule": "R1", "next_quotient_rule": "R2"}
os.mkdir("large")
with open("large/election.json", "w") as file:
    json.dump({"seats": SEATS, "minimum": minimum, "lists": lists}, file)

working = subprocess.check_output([os.environ["PROGRAM"], "large", "--print"], encoding="utf-8")

ranking = sorted(
    (-Fraction(entry["votes"], rank + 1), candidate["name"])
    for entry in lists
    for rank, candidate in enumerate(entry["candidates"])
)
assert re.findall(r"Seat \d+ goes to (\S+)", working) == [name for _, name in ranking[:SEATS]]

members = re.findall(r"^ *\d+  (L\S+) +(\w+)", working, re.MULTILINE)
assert len(members) == len(set(members)) == SEATS
assert sum(gender == "woman" for _, gender in members) == MINIMUM
assert len(re.findall(r"replaces \S+, under R[12]", working)) == MINIMUM
