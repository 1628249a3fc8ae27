"""What the scripts share. This has no #! line, so it isn't run as one of them."""
import http.client
import json
import os
import subprocess
import time
from concurrent.futures import ThreadPoolExecutor
from contextlib import contextmanager

PAGE = 1_000
FULL = (503, 507)
PATIENCE = 60  # README.md says to send a refused request again for this many seconds.
PADDING = "x" * 235  # This makes a name or a record's id nearly as long as it can be.
started = time.monotonic()


class NoRoom(Exception):
    """A request was refused because the server is full."""


def token(name):
    return f"{name}-0123456789abcdef"


@contextmanager
def running_server(**more_settings):
    """Gives the server's process once it's up, and kills it at the end."""
    settings = {"DATA": "data", "GRACE": "1s"} | more_settings
    for setting, name in [("USER", "ann"), ("APP", "billing"), ("OPERATOR", "olga")]:
        settings[f"{setting}_TOKENS"] = f"{name}:{token(name)}"
    settings["APP_TOKENS"] += f",crm:{token('crm')}"
    with open("server.log", "a") as log:
        server = subprocess.Popen([os.environ["PROGRAM"]], env=os.environ | settings, stderr=log)
    try:
        wait_until(lambda: is_up(server))
        yield server
    finally:
        server.kill()
        server.wait()


def is_up(server):
    assert server.poll() is None, "the server has exited"
    try:
        return send("olga", "GET", "/healthz")[0] == 200
    except OSError:
        return False


def wait_until(condition, seconds=300):
    deadline = time.monotonic() + seconds
    while not condition():
        assert time.monotonic() < deadline, "timed out"
        time.sleep(0.05)


def done(step):
    print(f"{time.monotonic() - started:6.1f} s  {step}", flush=True)


def send(name, method, path, body=None, content_type="application/octet-stream"):
    connection = http.client.HTTPConnection("127.0.0.1", int(os.environ["PORT"]), timeout=120)
    headers = {"authorization": f"Bearer {token(name)}", "content-type": content_type}
    try:
        connection.request(method, path, body, headers)
        reply = connection.getresponse()
        return reply.status, reply.read()
    finally:
        connection.close()


def call(name, method, path, value=None, patience=0):
    """Sends JSON and returns the reply's, trying for `patience` seconds while there's no room."""
    body = None if value is None else json.dumps(value)
    deadline = time.monotonic() + patience
    while True:
        status, reply = send(name, method, path, body, "application/json")
        if status not in FULL:
            assert status in (200, 201), (method, path, status, reply)
            return json.loads(reply)
        if time.monotonic() >= deadline:
            raise NoRoom(method, path, status, reply)
        time.sleep(0.2)


def upload(contents):
    status, reply = send("ann", "POST", "/files?name=a.bin", contents)
    assert status == 201, (status, reply)
    return json.loads(reply)


def upload_many(count):
    """Returns the ids of that many new files, of one byte each."""
    with ThreadPoolExecutor(16) as pool:
        return list(pool.map(lambda _: upload(b"x")["id"], range(count)))


def attach_new(app, numbers, padding=""):
    """Has the application attach new files, 16 at once. Returns the references that it made."""
    def attach_one(number):
        query = f"name=scan-{number}{padding}.pdf"
        if padding:
            query += f"&media_type=text/{padding}"
        status, reply = send("ann", "POST", f"/files?{query}", b"x")
        if status == 201:
            record, file = f"invoice-{number}{padding}", json.loads(reply)["id"]
            status, reply = send(app, "PUT", f"/apps/{app}/records/{record}/files/{file}")
        assert status == 201 or status in FULL, (status, reply)
        return {"record": record, "file": file} if status == 201 else None

    with ThreadPoolExecutor(16) as pool:
        return [reference for reference in pool.map(attach_one, numbers) if reference]


def begin_inventory(app, patience=0):
    """Returns the new inventory's path."""
    number = call(app, "POST", f"/apps/{app}/inventories", patience=patience)["number"]
    return f"/apps/{app}/inventories/{number}"


def send_inventory(app, references, page_size=PAGE, patience=0):
    """Returns the inventory's path once it's finished.

    The pages go four at a time. With `patience`, memory may be full, so they go one by one.
    """
    path = begin_inventory(app, patience)
    pages = [references[at:at + page_size] for at in range(0, len(references), page_size)]

    def send_page(index):
        call(app, "PUT", f"{path}/pages/{index + 1}", {"references": pages[index]}, patience)

    with ThreadPoolExecutor(1 if patience else 4) as pool:
        list(pool.map(send_page, range(len(pages))))
    call(app, "POST", f"{path}/finish", {"pages": len(pages)}, patience)
    return path


def wait_until_applied(path, seconds=300):
    """Returns the inventory's details once it's applied."""
    wait_until(lambda: call("olga", "GET", path)["status"] == "applied", seconds)
    return call("olga", "GET", path)


def approve(path, seconds=300, patience=0):
    """Returns the inventory's details once it's applied."""
    call("olga", "POST", f"{path}/review", {"decision": "approve"}, patience)
    return wait_until_applied(path, seconds)


def run_broken_export(file, seconds, page_size=PAGE, padding=""):
    """Lists the file under ever more new records, until a page has been refused for that long."""
    path = begin_inventory("billing", PATIENCE)
    number = path.split("/")[-1]
    for page in range(1, 100_001):
        records = [f"{number}-{page}-{i}{padding}" for i in range(page_size)]
        value = {"references": [{"record": record, "file": file} for record in records]}
        try:
            call("billing", "PUT", f"{path}/pages/{page}", value, patience=seconds)
        except NoRoom:
            return
    raise AssertionError("memory never filled")


def fill_memory_with_long_records():
    """Runs billing's broken export with large pages, and then small ones to fill what's left."""
    junk = upload(b"junk")["id"]
    for page_size in [PAGE, 20]:
        run_broken_export(junk, 3, page_size, PADDING)
    done("filled memory")


def new_purgeable(count, padding=""):
    """Returns the ids of that many files that crm has let go of, once they can all be purged."""
    ids = [reference["file"] for reference in attach_new("crm", range(count), padding)]
    approve(send_inventory("crm", [], patience=PATIENCE), patience=PATIENCE)
    send_inventory("crm", [], patience=PATIENCE)
    time.sleep(2)  # for the grace period
    return ids


def try_purge(ids):
    """Returns whether they were purged. If not, none were, and the reply says what to do."""
    status, reply = send("olga", "POST", "/purges", json.dumps({"files": ids}), "application/json")
    if status == 200:
        assert len(json.loads(reply)["purged"]) == len(ids), reply
        return True
    assert status in FULL and "fewer files" in json.loads(reply)["message"], (status, reply)
    for id in ids:
        assert send("olga", "GET", f"/files/{id}/contents") == (200, b"x")
    return False


def waiting_ids():
    """Reads all of billing's own list, in the largest pages."""
    ids, cursor = [], ""
    while cursor is not None:
        page = call("billing", "GET", f"/apps/billing/waiting?limit={PAGE}&from={cursor}")
        ids += [item["id"] for item in page["items"]]
        cursor = page["next"]
    return ids
