#!/usr/bin/env python3
"""Gives each background job its largest rows while the built server's memory is full."""
import os
import random
import time

from harness import (
    PADDING, PATIENCE, approve, attach_new, begin_inventory, call, done,
    fill_memory_with_long_records, running_server, send_inventory, wait_until_applied,
)

LINKS = 3_000


def lost_references():
    return [{"record": os.urandom(127).hex(), "file": os.urandom(127).hex()} for _ in range(3_000)]


def count_failed_steps():
    with open("server.log") as log:
        return sum("is stuck" in line for line in log)


with running_server(STET_MEMORY="128M", GRACE="1h"):
    # The records aren't in the order of their files, so each drop edits a different part of a table.
    linked = attach_new("crm", random.sample(range(LINKS), LINKS), PADDING)

    # The first inventory drops a link, so it will be put in brief. The second will be discarded.
    for _ in range(2):
        wait_until_applied(send_inventory("crm", linked[1:] + lost_references(), patience=PATIENCE))
    for _ in range(27):
        begin_inventory("crm")

    good = attach_new("billing", range(1_000), PADDING)
    fill_memory_with_long_records()

    held = send_inventory("crm", [], patience=PATIENCE)
    assert approve(held, seconds=60, patience=PATIENCE)["dropped"] == LINKS - 1
    done("set crm's files aside")

    # No route shows how far the other jobs have got, but one that's stuck logs that every second.
    for _ in range(2):
        begin_inventory("crm", PATIENCE)
    time.sleep(3)
    failed_steps = count_failed_steps()
    time.sleep(4)
    assert count_failed_steps() == failed_steps
    done("trimmed and discarded crm's old inventories")

    correct = send_inventory("billing", good, page_size=100, patience=PATIENCE)
    approve(correct, seconds=60, patience=PATIENCE)
    assert call("olga", "GET", "/apps")["items"][0]["links"] == len(good)
    done("dropped the broken export's links")
