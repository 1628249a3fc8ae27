#!/usr/bin/env python3
"""Takes the built server from upload to purge, with the largest file and the largest pages.
Then it sends a month of inventories to a server that has little memory.

LINKS in the environment sets how many links the application has.
"""
import hashlib
import http.client
import json
import os
import subprocess
import time
from concurrent.futures import ThreadPoolExecutor

LINKS = int(os.environ.get("LINKS", 100_000))
MAX_FILE = 100 << 20
PAGE = 1_000


def token(name):
    return f"{name}-0123456789abcdef"


def send(name, method, path, body=None, content_type="application/octet-stream"):
    connection = http.client.HTTPConnection("127.0.0.1", int(os.environ["PORT"]), timeout=120)
    headers = {"authorization": f"Bearer {token(name)}", "content-type": content_type}
    try:
        connection.request(method, path, body, headers)
        reply = connection.getresponse()
        return reply.status, reply.read()
    finally:
        connection.close()


def call(name, method, path, value=None):
    body = None if value is None else json.dumps(value)
    status, reply = send(name, method, path, body, "application/json")
    assert status in (200, 201), (method, path, status, reply)
    return json.loads(reply)


def upload(contents):
    status, reply = send("ann", "POST", "/files?name=a.bin", contents)
    assert status == 201, (status, reply)
    return json.loads(reply)


def wait_until(condition):
    deadline = time.monotonic() + 300
    while not condition():
        assert time.monotonic() < deadline, "timed out"
        time.sleep(0.05)


def is_up():
    assert server.poll() is None, "the server has exited"
    try:
        return send("olga", "GET", "/healthz")[0] == 200
    except OSError:
        return False


def start_server(**more_settings):
    settings = {"DATA": "data", "GRACE": "1s"} | more_settings
    for setting, name in [("USER", "ann"), ("APP", "billing"), ("OPERATOR", "olga")]:
        settings[f"{setting}_TOKENS"] = f"{name}:{token(name)}"
    with open("server.log", "a") as log:
        return subprocess.Popen([os.environ["PROGRAM"]], env=os.environ | settings, stderr=log)


def send_inventory(references):
    """Sends the pages four at a time, and returns the inventory's path once it's finished."""
    number = call("billing", "POST", "/apps/billing/inventories")["number"]
    path = f"/apps/billing/inventories/{number}"
    pages = [references[at:at + PAGE] for at in range(0, len(references), PAGE)]

    def send_page(index):
        call("billing", "PUT", f"{path}/pages/{index + 1}", {"references": pages[index]})

    with ThreadPoolExecutor(4) as pool:
        list(pool.map(send_page, range(len(pages))))
    call("billing", "POST", f"{path}/finish", {"pages": len(pages)})
    return path


def send_new_records(file, count):
    """Lists only new records that use the file, and waits until that inventory is applied."""
    path = send_inventory([{"record": os.urandom(127).hex(), "file": file} for _ in range(count)])
    if call("olga", "GET", path)["status"] == "held":
        call("olga", "POST", f"{path}/review", {"decision": "approve"})
    wait_until(lambda: call("olga", "GET", path)["status"] == "applied")
    return path


def done(step):
    print(f"{time.monotonic() - started:6.1f} s  {step}", flush=True)


started = time.monotonic()
server = start_server()
try:
    wait_until(is_up)
    contents = os.urandom(MAX_FILE)
    large = upload(contents)
    assert large["sha256"] == hashlib.sha256(contents).hexdigest()
    assert send("ann", "GET", f"/files/{large['id']}/contents") == (200, contents)
    done("stored and fetched the largest file")

    # JSON writes each of these bytes as six.
    longest = [{"record": f"{i:04}" + "\1" * 251, "file": "\1" * 255} for i in range(PAGE)]
    assert call("billing", "GET", send_inventory(longest))["dangling"] == PAGE
    done("sent the largest page")

    kept = upload(b"kept")["id"]
    references = [
        {"record": f"invoice-{i}", "file": large["id"] if i % 2 else kept} for i in range(LINKS)
    ]
    assert call("billing", "GET", send_inventory(references))["adopted"] == LINKS
    done(f"adopted {LINKS} links")

    halved = send_inventory(references[::2])
    assert call("billing", "GET", halved)["status"] == "held"
    done("sent half of them again")

    call("olga", "POST", f"{halved}/review", {"decision": "approve"})
    server.kill()
    server.wait()
    server = start_server()
    wait_until(is_up)
    done("restarted during the sweep")

    newcomer = upload(b"new")["id"]
    call("billing", "PUT", f"/apps/billing/records/new/files/{newcomer}")
    wait_until(lambda: call("olga", "GET", halved)["status"] == "applied")
    assert call("olga", "GET", halved)["dropped"] == LINKS // 2
    done("dropped the other half")

    wait_until(lambda: call("olga", "GET", "/orphans?only_purgeable=true")["items"])
    outcome = call("olga", "POST", "/purges", {"files": [large["id"], kept, newcomer]})
    assert outcome["purged"] == [large["id"]], outcome
    assert send("ann", "GET", f"/files/{large['id']}/contents")[0] == 410
    assert send("ann", "GET", f"/files/{kept}/contents") == (200, b"kept")
    done("purged the orphan")
finally:
    server.kill()
    server.wait()

# However much a month of inventories reports, the memory that they take is only that of the links.
for reports, nightly in [(["dangling"], 16_000), (["adopted", "dropped"], 6_000)]:
    server = start_server(DATA=reports[0], STET_MEMORY="128M")
    try:
        wait_until(is_up)
        file = "lost" if "dangling" in reports else upload(b"stored")["id"]
        paths = [send_new_records(file, nightly) for night in range(30)]
        for path in paths[1:]:
            assert all(call("billing", "GET", path)[report] == nightly for report in reports)

        call("billing", "PUT", f"/apps/billing/records/new/files/{upload(b'new')['id']}")
        done(f"took an upload after a month of {' and '.join(reports)} references")
    finally:
        server.kill()
        server.wait()
