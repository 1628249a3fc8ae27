#!/usr/bin/env python3
"""Fills the built server's memory with a broken export, and takes README.md's way out."""
from itertools import count

from harness import (
    FULL, approve, attach_new, call, done, insist_on, insist_on_inventory, run_broken_export, send,
    send_inventory, start_server, upload, wait_until,
)


def fill_and_recover(good_links, earlier_links, seconds):
    server = start_server(DATA=f"after-{earlier_links}", STET_MEMORY="128M")
    try:
        good = attach_new("billing", range(good_links))
        junk = upload(b"junk")["id"]
        if earlier_links:
            held = send_inventory([{"record": f"j{i}", "file": junk} for i in range(earlier_links)])
            assert call("olga", "GET", held)["status"] == "held"
        run_broken_export(junk, seconds)

        # Even when there's no room for one more link, an inventory is begun at the first try.
        for number in count():
            if send("billing", "PUT", f"/apps/billing/records/k{number}/files/{junk}")[0] in FULL:
                break
        call("billing", "POST", "/apps/billing/inventories")
        [billing] = call("olga", "GET", "/apps")["items"]
        done(f"filled memory with {billing['links']} links, {earlier_links} from an earlier run")

        if earlier_links:
            insist_on("olga", "POST", f"{held}/review", {"decision": "reject"})
        correct = approve(insist_on_inventory("billing", good))
        assert (correct["adopted"], correct["dropped"]) == (0, billing["links"] - good_links)
        assert call("olga", "GET", "/apps")["items"][0]["links"] == good_links
        assert [file["id"] for file in call("olga", "GET", "/orphans")["items"]] == [junk]
        done("dropped just the bad links")

        first = insist_on_inventory("crm", good)
        wait_until(lambda: call("olga", "GET", first)["status"] == "applied")
        assert call("olga", "GET", first)["adopted"] == good_links
        done("applied crm's first inventory")
    finally:
        server.kill()
        server.wait()


if __name__ == "__main__":
    fill_and_recover(good_links=2_000, earlier_links=20_000, seconds=5)
