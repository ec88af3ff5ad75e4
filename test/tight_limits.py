#!/usr/bin/env python3
"""Runs the built program on the example, with requests whose good plans are hard to find."""

import sys

sys.dont_write_bytecode = True
from savings import EXAMPLE, MARGIN, saving

for options, known in [
    (["--limit=26"], 9.3),
    (["--limit=34"], 13.9),
    (["--limit=30", "--stop=Calle 85"], 12.5),
    (["--limit=40", "--capacity=50"], 11.9),
]:
    found = saving(*EXAMPLE, *options)
    assert found >= known - MARGIN, f"{options} saves {found} hours, and an allowed plan saves {known}"
