#!/usr/bin/env python3
"""Takes README.md's backup, and restores it both whole and with its journal cut short."""
import glob
import os
import shutil

from harness import call, done, running_server, send, upload_many

with running_server() as server:
    ids = upload_many(200)
    call("billing", "PUT", f"/apps/billing/records/r/files/{ids[0]}")
    server.terminate()
    assert server.wait() == 0

for folder in ["whole", "cut"]:
    shutil.copytree("data", folder)

with running_server(DATA="whole"):
    assert call("olga", "GET", f"/files/{ids[0]}")["status"] == "attached"
    for id in ids:
        assert send("ann", "GET", f"/files/{id}/contents") == (200, b"x")
    done("restored every file")

journal = max(glob.glob("cut/state.[0-9]*"), key=os.path.getsize)
os.truncate(journal, 20_000)
try:
    with running_server(DATA="cut"):
        raise SystemExit("the server started on a journal that was cut short")
except AssertionError as failure:
    assert failure.args == ("the server has exited",), failure
    done("refused a journal that was cut short")
