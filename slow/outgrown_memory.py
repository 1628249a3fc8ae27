#!/usr/bin/env python3
"""Fills 128M with ordinary uploads and attachments, and then has an operator approve or purge."""
import os
import sys
import time
from itertools import count

sys.path.insert(0, os.path.join(os.path.dirname(__file__), "../test"))
from harness import (
    PATIENCE, approve, attach_new, call, done, new_purgeable, running_server, send_inventory,
    try_purge,
)

ROUND = 1_000


def fill_memory():
    """Billing attaches new files, until a write has been refused in three rounds."""
    refusals = 0
    for first in count(0, ROUND):
        if len(attach_new("billing", range(first, first + ROUND))) < ROUND:
            refusals += 1
            time.sleep(8)
        if refusals == 3:
            time.sleep(20)
            return done(f"filled memory with about {first} of billing's files")


with running_server(DATA="approval", STET_MEMORY="128M"):
    attach_new("crm", range(20_000))
    held = send_inventory("crm", [], patience=PATIENCE)
    assert call("olga", "GET", held)["status"] == "held"
    fill_memory()
    assert approve(held, seconds=60, patience=PATIENCE)["dropped"] == 20_000
    done("applied crm's inventory")

with running_server(DATA="purge", STET_MEMORY="128M"):
    ids = new_purgeable(2_000)
    fill_memory()
    assert try_purge(ids[:1_000]) or try_purge(ids[:100])
    done("purged 1,000 files, or else 100")
