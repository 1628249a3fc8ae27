#!/usr/bin/env python3
"""Sends purges of many sizes, of files with the longest names, while the server's memory is full."""
import random

from harness import done, new_purgeable, run_broken_export, start_server, try_purge, upload

PADDING = "x" * 235

server = start_server(STET_MEMORY="128M")
try:
    ids = new_purgeable(4_000, PADDING)
    random.shuffle(ids)
    junk = upload(b"junk")["id"]
    for page_size in [1_000, 20]:
        run_broken_export(junk, 3, page_size, PADDING)
    done("filled memory")

    for size in [1_000, 1_000, 700, 500, 300, 100, 100, 1]:
        is_purged = try_purge(ids[:size])
        assert is_purged or size > 100, "README.md says that a purge of 100 works"
        ids = ids[size:]
        done(f"{'purged' if is_purged else 'refused'} {size}")
finally:
    server.kill()
    server.wait()
