#!/usr/bin/env python3
"""Takes the built server from upload to purge, with the largest file and the largest pages.

LINKS in the environment sets how many links the application has.
"""
import hashlib
import os
import time

from harness import (
    PAGE, call, done, running_server, send, send_inventory, upload, upload_many, wait_until,
    wait_until_applied, waiting_ids,
)

LINKS = int(os.environ.get("LINKS", 100_000))
MAX_FILE = 100 << 20

with running_server():
    contents = os.urandom(MAX_FILE)
    large = upload(contents)
    assert large["sha256"] == hashlib.sha256(contents).hexdigest()
    assert send("ann", "GET", f"/files/{large['id']}/contents") == (200, contents)
    done("stored and fetched the largest file")

    # JSON writes each of these bytes as six.
    longest = [{"record": f"{i:04}" + "\1" * 251, "file": "\1" * 255} for i in range(PAGE)]
    assert call("billing", "GET", send_inventory("billing", longest))["dangling"] == PAGE
    done("sent the largest page")

    kept = upload(b"kept")["id"]
    references = [
        {"record": f"invoice-{i}", "file": large["id"] if i % 2 else kept} for i in range(LINKS)
    ]
    assert call("billing", "GET", send_inventory("billing", references))["adopted"] == LINKS
    done(f"adopted {LINKS} links")

    halved = send_inventory("billing", references[::2])
    assert call("billing", "GET", halved)["status"] == "held"
    done("sent half of them again")

    call("olga", "POST", f"{halved}/review", {"decision": "approve"})

# Leaving that block has killed the server.
with running_server():
    done("restarted during the sweep")

    newcomer = upload(b"new")["id"]
    call("billing", "PUT", f"/apps/billing/records/new/files/{newcomer}")
    assert wait_until_applied(halved)["dropped"] == LINKS // 2
    done("dropped the other half")

    assert call("olga", "GET", f"/files/{large['id']}")["orphan"]["waiting_on"] == ["billing"]
    assert waiting_ids() == [large["id"]]
    send_inventory("billing", references[::2] + [{"record": "new", "file": newcomer}])
    assert waiting_ids() == []
    done("confirmed that")

    wait_until(lambda: call("olga", "GET", "/orphans?only_purgeable=true")["items"])
    outcome = call("olga", "POST", "/purges", {"files": [large["id"], kept, newcomer]})
    assert outcome["purged"] == [large["id"]], outcome
    assert send("ann", "GET", f"/files/{large['id']}/contents")[0] == 410
    assert send("ann", "GET", f"/files/{kept}/contents") == (200, b"kept")
    done("purged the orphan")

    lost = upload_many(1_000)
    for file in lost:
        for method in ["PUT", "DELETE"]:
            assert send("billing", method, f"/apps/billing/records/r/files/{file}")[0] in (201, 204)
    time.sleep(1.1)
    assert call("olga", "GET", "/apps")["items"][0]["waiting"] == {"files": 1_000, "bytes": 1_000}
    assert waiting_ids() == sorted(lost)
    without = ["billing"] + [f"{i:0255}" for i in range(99)]
    assert call("olga", "POST", "/purges", {"files": lost, "without": without})["purged"] == lost
    done("made the largest purge")
