#!/usr/bin/env python3
"""Gives each background job its largest rows while the built server's memory is full."""
import os
import random
import time

from harness import (
    approve, attach_new, call, done, insist_on, insist_on_inventory, run_broken_export,
    start_server, upload, wait_until,
)

LINKS = 3_000
PADDING = "x" * 235


def lost_references():
    return [{"record": os.urandom(127).hex(), "file": os.urandom(127).hex()} for _ in range(3_000)]


def count_failed_steps():
    with open("server.log") as log:
        return sum("is stuck" in line for line in log)


server = start_server(STET_MEMORY="128M", GRACE="1h")
try:
    # The records aren't in the order of their files, so each drop edits a different part of a table.
    linked = attach_new("crm", random.sample(range(LINKS), LINKS), PADDING)

    # The first inventory drops a link, so it will be put in brief. The second will be discarded.
    for _ in range(2):
        path = insist_on_inventory("crm", linked[1:] + lost_references())
        wait_until(lambda: call("olga", "GET", path)["status"] == "applied")
    for _ in range(27):
        call("crm", "POST", "/apps/crm/inventories")

    good = attach_new("billing", range(1_000), PADDING)
    junk = upload(b"junk")["id"]
    for page_size in [1_000, 20]:
        run_broken_export(junk, 3, page_size, PADDING)
    done("filled memory")

    held = insist_on_inventory("crm", [])
    assert approve(held, seconds=60)["dropped"] == LINKS - 1
    done("set crm's files aside")

    # No route shows how far the other jobs have got, but one that's stuck logs that every second.
    for _ in range(2):
        insist_on("crm", "POST", "/apps/crm/inventories")
    time.sleep(3)
    failed_steps = count_failed_steps()
    time.sleep(4)
    assert count_failed_steps() == failed_steps
    done("trimmed and discarded crm's old inventories")

    approve(insist_on_inventory("billing", good, page_size=100), seconds=60)
    assert call("olga", "GET", "/apps")["items"][0]["links"] == len(good)
    done("dropped the broken export's links")
finally:
    server.kill()
    server.wait()
