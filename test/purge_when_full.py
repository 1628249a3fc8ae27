#!/usr/bin/env python3
"""Sends purges of many sizes, of files with the longest names, while the server's memory is full."""
import random

from harness import (
    PADDING, done, fill_memory_with_long_records, new_purgeable, running_server, try_purge,
)

with running_server(STET_MEMORY="128M"):
    ids = new_purgeable(4_000, PADDING)
    random.shuffle(ids)
    fill_memory_with_long_records()

    for size in [1_000, 1_000, 700, 500, 300, 100, 100, 1]:
        is_purged = try_purge(ids[:size])
        assert is_purged or size > 100, "README.md says that a purge of 100 works"
        ids = ids[size:]
        done(f"{'purged' if is_purged else 'refused'} {size}")
