#!/usr/bin/env python3
"""Checks the keys that once were hard to read, as pages.py checks any key."""
from support.sheet_and_key import check_sheet_and_key

check_sheet_and_key(1079, 3)  # The dark corner is at the very top of the plan, just under a sentence.
check_sheet_and_key(1357, 3)  # Socket A stands in the dark corner, inside the ring.
check_sheet_and_key(7, 5)  # D's line borders a small patch, far from the wall. Only B lights the top alcove.
check_sheet_and_key(730735, 4)  # Socket D stands in a dark patch that's hardly larger than it is.
check_sheet_and_key(271603, 3)  # Socket K stands on the edge of one.
