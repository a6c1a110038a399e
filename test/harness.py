"""What the scripts share: running the built server, and setting up schools through its routes."""
import http.client
import json
import os
import subprocess
import time
from contextlib import contextmanager

ADMIN = "the admin's token for this script"
PORT = int(os.environ["PORT"])


def send(token, method, path, body=None, key=None, port=PORT):
    """Returns the reply's status and its body."""
    connection = http.client.HTTPConnection("127.0.0.1", port, timeout=60)
    headers = {"authorization": f"Bearer {token}", "content-type": "application/json"}
    if key:
        headers["idempotency-key"] = key
    started = time.monotonic()
    connection.request(method, path, None if body is None else json.dumps(body), headers)
    reply = connection.getresponse()
    text = reply.read()
    connection.close()
    if (seconds := time.monotonic() - started) > 0.5:
        print(f"{method} {path}: {seconds:.1f} s, {len(text)} bytes")
    return reply.status, text


def call(token, method, path, body=None, refusal=None, **options):
    status, text = send(token, method, path, body, **options)
    assert status == refusal if refusal else status < 300, (method, path, status, text)
    return json.loads(text) if text else None


def add(path, **fields):
    return call(ADMIN, "POST", path, fields)["id"]


class School:
    def __init__(self, code, apps, seats):
        self.id = add("/schools", code=code, name=code)
        account = add("/accounts", name=code, role="technician", school_id=self.id)
        self.token = call(ADMIN, "POST", f"/accounts/{account}/token")["token"]
        self.room = add("/classrooms", school_id=self.id, code="101")
        self.call("PUT", f"/classrooms/{self.room}/needs", {"app_ids": apps})
        self.licenses = [
            add("/licenses", app_id=app, owner="school", school_id=self.id, purchased=seats)
            for app in apps
        ]

    def call(self, method, path, body=None, **options):
        return call(self.token, method, path, body, **options)

    def add_full_cart(self, slots):
        cart = add("/carts", classroom_id=self.room, slots=slots)
        tablets = [add("/tablets", serial=f"C{cart}T{i}", cart_id=cart) for i in range(slots)]
        self.call("POST", f"/carts/{cart}/assign-licenses")
        return cart, tablets

    def offer(self, receiver, **what):
        return self.call("POST", "/transfers", {"to_school_id": receiver.id, **what})["id"]

    def readiness(self):
        return self.call("GET", f"/classrooms/{self.room}/readiness")["items"]


def wait_until_up(server, port):
    for _ in range(600):
        assert server.poll() is None, "the server exited"
        try:
            return call(ADMIN, "GET", "/schools", port=port)
        except ConnectionError:
            time.sleep(0.1)
    raise TimeoutError("the server didn't start")


@contextmanager
def running_server(port=PORT, **settings):
    with open("server.log", "a") as log:
        environment = {**os.environ, "ADMIN_TOKEN": ADMIN, "PORT": str(port), **settings}
        server = subprocess.Popen([os.environ["PROGRAM"]], env=environment, stderr=log, stdout=log)
    try:
        wait_until_up(server, port)
        yield
    finally:
        server.terminate()
        server.wait()
