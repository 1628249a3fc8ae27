#!/usr/bin/env python3
"""Approves a held inventory while the built server's memory is full.

The approval has to get through at the first try, and drop all that it counted as missing, though
that makes thousands of orphans that wait on its application. Small writes then have to work again.

The inventory is a broken export's, so approving it drops good links. That's what makes the orphans,
and is why README.md says to reject it. broken_export.py takes README.md's way out.
"""
from harness import (
    NoRoom, call, done, running_server, send, send_inventory, upload, upload_many,
    wait_until_applied, waiting_ids,
)

LINKS = 20_000
GOOD_FILES = 5_000


def new_records(export, file):
    return [{"record": f"{export}-{i}", "file": file} for i in range(LINKS)]


def fill_memory(file):
    """Sends inventories of records that were never named before, until a request is refused."""
    for export in range(1, 60):
        try:
            path = send_inventory("billing", new_records(export, file))
        except NoRoom:
            return export
        assert call("olga", "GET", path)["status"] == "held"
    raise AssertionError("memory never filled")


with running_server(STET_MEMORY="128M", GRACE="1h"):
    file = upload(b"stored")["id"]
    good = [{"record": "good", "file": id} for id in upload_many(GOOD_FILES)]
    first = send_inventory("billing", new_records(0, file) + good)
    wait_until_applied(first)
    done(f"filled memory with broken export {fill_memory(file)}")

    [held] = call("olga", "GET", "/reviews")["items"]
    path = f"/apps/billing/inventories/{held['number']}"
    approval = send("olga", "POST", f"{path}/review", '{"decision":"approve"}', "application/json")
    assert approval[0] == 200, approval
    assert wait_until_applied(path)["dropped"] == held["finish"]["missing"]
    assert call("olga", "GET", f"/files/{good[0]['file']}")["orphan"]["waiting_on"] == ["billing"]
    assert waiting_ids() == sorted(reference["file"] for reference in good)
    done("applied the held inventory")

    newcomer = upload(b"new")["id"]
    assert send("billing", "PUT", f"/apps/billing/records/new/files/{newcomer}")[0] == 201
    done("took an upload and an attachment")
