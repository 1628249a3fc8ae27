#!/usr/bin/env python3
"""Takes README.md's way out after a broken export's first or second run has filled 128M."""
import os
import sys

sys.path.insert(0, os.path.join(os.path.dirname(__file__), "../test"))
from broken_export import fill_and_recover

for earlier_links in [0, 250_000]:
    fill_and_recover(good_links=20_000, earlier_links=earlier_links, seconds=20)
