"""What the scripts share. This has no #! line, so it isn't run as one of them."""
import http.client
import json
import os
import subprocess
import time
from concurrent.futures import ThreadPoolExecutor

PAGE = 1_000
FULL = (503, 507)
started = time.monotonic()


def token(name):
    return f"{name}-0123456789abcdef"


def send(name, method, path, body=None, content_type="application/octet-stream"):
    connection = http.client.HTTPConnection("127.0.0.1", int(os.environ["PORT"]), timeout=120)
    headers = {"authorization": f"Bearer {token(name)}", "content-type": content_type}
    try:
        connection.request(method, path, body, headers)
        reply = connection.getresponse()
        return reply.status, reply.read()
    finally:
        connection.close()


def call(name, method, path, value=None):
    body = None if value is None else json.dumps(value)
    status, reply = send(name, method, path, body, "application/json")
    assert status in (200, 201), (method, path, status, reply)
    return json.loads(reply)


def insist(name, method, path, value=None, seconds=60):
    """Sends the request again for as long as there's no room. Returns the last status and reply."""
    deadline = time.monotonic() + seconds
    while True:
        body = None if value is None else json.dumps(value)
        status, reply = send(name, method, path, body, "application/json")
        if status not in FULL or time.monotonic() > deadline:
            return status, json.loads(reply)
        time.sleep(0.2)


def insist_on(name, method, path, value=None):
    status, reply = insist(name, method, path, value)
    assert status in (200, 201), (method, path, status, reply)
    return reply


def upload(contents):
    status, reply = send("ann", "POST", "/files?name=a.bin", contents)
    assert status == 201, (status, reply)
    return json.loads(reply)


def upload_many(count):
    """Returns the ids of that many new files, of one byte each."""
    with ThreadPoolExecutor(16) as pool:
        return list(pool.map(lambda _: upload(b"x")["id"], range(count)))


def attach_new(app, numbers, padding=""):
    """Has the application attach new files, 16 at once. Returns the references that weren't refused."""
    def attach_one(number):
        query = f"name=scan-{number}{padding}.pdf"
        if padding:
            query += f"&media_type=text/{padding}"
        status, reply = send("ann", "POST", f"/files?{query}", b"x")
        if status == 201:
            record, file = f"invoice-{number}{padding}", json.loads(reply)["id"]
            status, reply = send(app, "PUT", f"/apps/{app}/records/{record}/files/{file}")
        assert status == 201 or status in FULL, (status, reply)
        return {"record": record, "file": file} if status == 201 else None

    with ThreadPoolExecutor(16) as pool:
        return [reference for reference in pool.map(attach_one, numbers) if reference]


def run_broken_export(file, seconds, page_size=PAGE, padding=""):
    """Lists the file under ever more new records, until a page has been refused for that long."""
    number = insist_on("billing", "POST", "/apps/billing/inventories")["number"]
    for page in range(1, 100_001):
        records = [f"{number}-{page}-{i}{padding}" for i in range(page_size)]
        value = {"references": [{"record": record, "file": file} for record in records]}
        path = f"/apps/billing/inventories/{number}/pages/{page}"
        status, reply = insist("billing", "PUT", path, value, seconds)
        if status in FULL:
            return
        assert status == 200, (status, reply)
    raise AssertionError("memory never filled")


def insist_on_inventory(app, references, page_size=PAGE):
    """Sends an inventory as README.md says to when memory is full, and returns its path."""
    number = insist_on(app, "POST", f"/apps/{app}/inventories")["number"]
    path = f"/apps/{app}/inventories/{number}"
    starts = range(0, len(references), page_size)
    for page, at in enumerate(starts, 1):
        insist_on(app, "PUT", f"{path}/pages/{page}", {"references": references[at:at + page_size]})
    insist_on(app, "POST", f"{path}/finish", {"pages": len(starts)})
    return path


def approve(path, seconds=300):
    """Returns the inventory's details once it's applied."""
    insist_on("olga", "POST", f"{path}/review", {"decision": "approve"})
    wait_until(lambda: call("olga", "GET", path)["status"] == "applied", seconds)
    return call("olga", "GET", path)


def new_purgeable(count, padding=""):
    """Returns the ids of that many files that crm has let go of, once they can all be purged."""
    ids = [reference["file"] for reference in attach_new("crm", range(count), padding)]
    approve(insist_on_inventory("crm", []))
    insist_on_inventory("crm", [])
    time.sleep(2)  # for the grace period
    return ids


def try_purge(ids):
    """Returns whether they were purged. If not, none may have been, and the reply says what to do."""
    status, reply = send("olga", "POST", "/purges", json.dumps({"files": ids}), "application/json")
    if status == 200:
        assert len(json.loads(reply)["purged"]) == len(ids), reply
        return True
    assert status in FULL and "fewer files" in json.loads(reply)["message"], (status, reply)
    for id in ids:
        assert send("olga", "GET", f"/files/{id}/contents") == (200, b"x")
    return False


def waiting_ids():
    """Reads all of billing's own list, in the largest pages."""
    ids, cursor = [], ""
    while cursor is not None:
        page = call("billing", "GET", f"/apps/billing/waiting?limit={PAGE}&from={cursor}")
        ids += [item["id"] for item in page["items"]]
        cursor = page["next"]
    return ids


def wait_until(condition, seconds=300):
    deadline = time.monotonic() + seconds
    while not condition():
        assert time.monotonic() < deadline, "timed out"
        time.sleep(0.05)


def is_up(server):
    assert server.poll() is None, "the server has exited"
    try:
        return send("olga", "GET", "/healthz")[0] == 200
    except OSError:
        return False


def start_server(**more_settings):
    """Returns the server's process, once it's up."""
    settings = {"DATA": "data", "GRACE": "1s"} | more_settings
    for setting, name in [("USER", "ann"), ("APP", "billing"), ("OPERATOR", "olga")]:
        settings[f"{setting}_TOKENS"] = f"{name}:{token(name)}"
    settings["APP_TOKENS"] += f",crm:{token('crm')}"
    with open("server.log", "a") as log:
        server = subprocess.Popen([os.environ["PROGRAM"]], env=os.environ | settings, stderr=log)
    try:
        wait_until(lambda: is_up(server))
    except BaseException:
        server.kill()
        raise
    return server


def send_inventory(references):
    """Sends the pages four at a time, and returns the inventory's path once it's finished."""
    number = call("billing", "POST", "/apps/billing/inventories")["number"]
    path = f"/apps/billing/inventories/{number}"
    pages = [references[at:at + PAGE] for at in range(0, len(references), PAGE)]

    def send_page(index):
        call("billing", "PUT", f"{path}/pages/{index + 1}", {"references": pages[index]})

    with ThreadPoolExecutor(4) as pool:
        list(pool.map(send_page, range(len(pages))))
    call("billing", "POST", f"{path}/finish", {"pages": len(pages)})
    return path


def done(step):
    print(f"{time.monotonic() - started:6.1f} s  {step}", flush=True)
