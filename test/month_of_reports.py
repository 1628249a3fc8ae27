#!/usr/bin/env python3
"""Sends a month of inventories whose reports wouldn't fit in the built server's memory."""
import os

from harness import call, done, running_server, send_inventory, upload, wait_until_applied


def send_new_records(file, count):
    """Lists only new records that use the file, and waits until that inventory is applied."""
    references = [{"record": os.urandom(127).hex(), "file": file} for _ in range(count)]
    path = send_inventory("billing", references)
    if call("olga", "GET", path)["status"] == "held":
        call("olga", "POST", f"{path}/review", {"decision": "approve"})
    wait_until_applied(path)
    return path


for reports, nightly in [(["dangling"], 16_000), (["adopted", "dropped"], 6_000)]:
    with running_server(DATA=reports[0], STET_MEMORY="128M"):
        file = "lost" if "dangling" in reports else upload(b"stored")["id"]
        paths = [send_new_records(file, nightly) for night in range(30)]
        for path in paths[1:]:
            assert all(call("billing", "GET", path)[report] == nightly for report in reports)

        call("billing", "PUT", f"/apps/billing/records/new/files/{upload(b'new')['id']}")
        done(f"took an upload after a month of {' and '.join(reports)} references")
