#!/usr/bin/env python3
"""Checks the keys that once were hard to read, as pages.py checks any key."""
import pages

pages.check(1079, 3)  # The dark corner is at the very top of the plan, just under a sentence.
pages.check(1357, 3)  # Socket A stands in the dark corner, inside the ring.
pages.check(7, 5)  # D's line borders a small patch, far from the wall. Only B lights the top alcove.
pages.check(730735, 4)  # Socket D stands in a dark patch that's hardly larger than it is.
pages.check(271603, 3)  # Socket K stands on the edge of one.
