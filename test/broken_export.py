#!/usr/bin/env python3
"""Fills the built server's memory with a broken export, and takes README.md's way out."""
from itertools import count

from harness import (
    FULL, PATIENCE, approve, attach_new, begin_inventory, call, done, run_broken_export,
    running_server, send, send_inventory, upload, wait_until_applied,
)


def fill_and_recover(good_links, earlier_links, seconds):
    with running_server(DATA=f"after-{earlier_links}", STET_MEMORY="128M"):
        good = attach_new("billing", range(good_links))
        junk = upload(b"junk")["id"]
        if earlier_links:
            bad = [{"record": f"j{i}", "file": junk} for i in range(earlier_links)]
            held = send_inventory("billing", bad)
            assert call("olga", "GET", held)["status"] == "held"
        run_broken_export(junk, seconds)

        # Even when there's no room for one more link, an inventory is begun at the first try.
        for number in count():
            if send("billing", "PUT", f"/apps/billing/records/k{number}/files/{junk}")[0] in FULL:
                break
        begin_inventory("billing")
        [billing] = call("olga", "GET", "/apps")["items"]
        done(f"filled memory with {billing['links']} links, {earlier_links} from an earlier run")

        if earlier_links:
            call("olga", "POST", f"{held}/review", {"decision": "reject"}, PATIENCE)
        correct = approve(send_inventory("billing", good, patience=PATIENCE), patience=PATIENCE)
        assert (correct["adopted"], correct["dropped"]) == (0, billing["links"] - good_links)
        assert call("olga", "GET", "/apps")["items"][0]["links"] == good_links
        assert [file["id"] for file in call("olga", "GET", "/orphans")["items"]] == [junk]
        done("dropped just the bad links")

        first = send_inventory("crm", good, patience=PATIENCE)
        assert wait_until_applied(first)["adopted"] == good_links
        done("applied crm's first inventory")


if __name__ == "__main__":
    fill_and_recover(good_links=2_000, earlier_links=20_000, seconds=5)
