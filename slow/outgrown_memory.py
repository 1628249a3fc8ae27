#!/usr/bin/env python3
"""Fills 128M with ordinary uploads and attachments, and then has an operator approve an inventory."""
import os
import sys
import time
from itertools import count

sys.path.insert(0, os.path.join(os.path.dirname(__file__), "../test"))
from harness import approve, attach_new, call, done, insist_on_inventory, start_server

ROUND = 1_000


def fill_memory():
    """Billing attaches new files, until a write has been refused in three rounds."""
    refusals = 0
    for first in count(0, ROUND):
        if len(attach_new("billing", range(first, first + ROUND))) < ROUND:
            refusals += 1
            time.sleep(8)
        if refusals == 3:
            time.sleep(20)
            return done(f"filled memory with about {first} of billing's files")


server = start_server(STET_MEMORY="128M")
try:
    attach_new("crm", range(20_000))
    held = insist_on_inventory("crm", [])
    assert call("olga", "GET", held)["status"] == "held"
    fill_memory()
    assert approve(held, seconds=60)["dropped"] == 20_000
    done("applied crm's inventory")
finally:
    server.kill()
    server.wait()
