#!/usr/bin/env python3
"""Marks a class of 4,096, with a pupil for every set of sockets, and checks it as marks.py does."""
import itertools
import sys

from support.marking import mark
from support.shop import LETTERS, Shop

answers = ["".join(each) for size in range(13) for each in itertools.combinations(LETTERS, size)]

# In shop 6, ABEFK lights a hair under 85.61%, which once was rounded up.
for seed, count in list(itertools.product(sys.argv[1:], (3, 4, 5))) or [(6, 5)]:
    mark(Shop(seed, count), [(f"Pupil {n}", chosen) for n, chosen in enumerate(answers)])
