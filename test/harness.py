"""What the scripts share. This has no #! line, so it isn't run as one of them."""
import http.client
import json
import os
import subprocess
import time
from concurrent.futures import ThreadPoolExecutor

PAGE = 1_000
started = time.monotonic()


def token(name):
    return f"{name}-0123456789abcdef"


def send(name, method, path, body=None, content_type="application/octet-stream"):
    connection = http.client.HTTPConnection("127.0.0.1", int(os.environ["PORT"]), timeout=120)
    headers = {"authorization": f"Bearer {token(name)}", "content-type": content_type}
    try:
        connection.request(method, path, body, headers)
        reply = connection.getresponse()
        return reply.status, reply.read()
    finally:
        connection.close()


def call(name, method, path, value=None):
    body = None if value is None else json.dumps(value)
    status, reply = send(name, method, path, body, "application/json")
    assert status in (200, 201), (method, path, status, reply)
    return json.loads(reply)


def upload(contents):
    status, reply = send("ann", "POST", "/files?name=a.bin", contents)
    assert status == 201, (status, reply)
    return json.loads(reply)


def upload_many(count):
    """Returns the ids of that many new files, of one byte each."""
    with ThreadPoolExecutor(16) as pool:
        return list(pool.map(lambda _: upload(b"x")["id"], range(count)))


def waiting_ids():
    """Reads all of billing's own list, in the largest pages."""
    ids, cursor = [], ""
    while cursor is not None:
        page = call("billing", "GET", f"/apps/billing/waiting?limit={PAGE}&from={cursor}")
        ids += [item["id"] for item in page["items"]]
        cursor = page["next"]
    return ids


def wait_until(condition):
    deadline = time.monotonic() + 300
    while not condition():
        assert time.monotonic() < deadline, "timed out"
        time.sleep(0.05)


def is_up(server):
    assert server.poll() is None, "the server has exited"
    try:
        return send("olga", "GET", "/healthz")[0] == 200
    except OSError:
        return False


def start_server(**more_settings):
    """Returns the server's process, once it's up."""
    settings = {"DATA": "data", "GRACE": "1s"} | more_settings
    for setting, name in [("USER", "ann"), ("APP", "billing"), ("OPERATOR", "olga")]:
        settings[f"{setting}_TOKENS"] = f"{name}:{token(name)}"
    with open("server.log", "a") as log:
        server = subprocess.Popen([os.environ["PROGRAM"]], env=os.environ | settings, stderr=log)
    try:
        wait_until(lambda: is_up(server))
    except BaseException:
        server.kill()
        raise
    return server


def send_inventory(references):
    """Sends the pages four at a time, and returns the inventory's path once it's finished."""
    number = call("billing", "POST", "/apps/billing/inventories")["number"]
    path = f"/apps/billing/inventories/{number}"
    pages = [references[at:at + PAGE] for at in range(0, len(references), PAGE)]

    def send_page(index):
        call("billing", "PUT", f"{path}/pages/{index + 1}", {"references": pages[index]})

    with ThreadPoolExecutor(4) as pool:
        list(pool.map(send_page, range(len(pages))))
    call("billing", "POST", f"{path}/finish", {"pages": len(pages)})
    return path


def done(step):
    print(f"{time.monotonic() - started:6.1f} s  {step}", flush=True)
