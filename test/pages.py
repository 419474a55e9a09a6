#!/usr/bin/env python3
"""Makes puzzles with the built program, and checks each sheet and key.

Give it seeds as arguments to check other shops.
"""
import sys

from support.sheet_and_key import check_sheet_and_key

for seed in sys.argv[1:] or [2**63 - 1]:
    for count in (3, 4, 5):
        print(f"checking shop {seed} with {count} lamps", flush=True)
        check_sheet_and_key(seed, count)
