#!/usr/bin/env python3
"""Runs the built server: the largest transfer that its limits allow, and then a busy summer day."""
import http.client
import json
import os
import subprocess
import time
from concurrent.futures import ThreadPoolExecutor

ADMIN = "the admin's token for this script"
SLOTS, APPS, SETTINGS = 100, 200, 100


def call(token, method, path, body=None, key=None, refusal=None):
    connection = http.client.HTTPConnection("127.0.0.1", int(os.environ["PORT"]), timeout=60)
    headers = {"authorization": f"Bearer {token}", "content-type": "application/json"}
    if key:
        headers["idempotency-key"] = key
    started = time.monotonic()
    connection.request(method, path, None if body is None else json.dumps(body), headers)
    reply = connection.getresponse()
    text = reply.read()
    connection.close()
    if (seconds := time.monotonic() - started) > 0.5:
        print(f"{method} {path}: {seconds:.1f} s, {len(text)} bytes")
    assert reply.status == refusal if refusal else reply.status < 300, (method, path, reply.status, text)
    return json.loads(text) if text else None


def add(path, **fields):
    return call(ADMIN, "POST", path, fields)["id"]


class School:
    def __init__(self, code, apps, seats):
        self.id = add("/schools", code=code, name=code)
        account = add("/accounts", name=code, role="technician", school_id=self.id)
        self.token = call(ADMIN, "POST", f"/accounts/{account}/token")["token"]
        self.room = add("/classrooms", school_id=self.id, code="101")
        self.call("PUT", f"/classrooms/{self.room}/needs", {"app_ids": apps})
        self.licenses = [
            add("/licenses", app_id=app, owner="school", school_id=self.id, purchased=seats)
            for app in apps
        ]

    def call(self, method, path, body=None, **options):
        return call(self.token, method, path, body, **options)

    def add_full_cart(self, slots):
        cart = add("/carts", classroom_id=self.room, slots=slots)
        tablets = [add("/tablets", serial=f"C{cart}T{i}", cart_id=cart) for i in range(slots)]
        self.call("POST", f"/carts/{cart}/assign-licenses")
        return cart, tablets

    def offer(self, receiver, **what):
        return self.call("POST", "/transfers", {"to_school_id": receiver.id, **what})["id"]

    def readiness(self):
        return self.call("GET", f"/classrooms/{self.room}/readiness")["items"]


def assigned(license):
    return call(ADMIN, "GET", f"/licenses/{license}")["assigned"]


def largest_transfer(apps):
    """A full cart, with every app and every setting, goes to a school that has half the seats."""
    lincoln, maple = School("LIN", apps, SLOTS), School("MAP", apps, SLOTS // 2)
    cart, tablets = lincoln.add_full_cart(SLOTS)
    more = lincoln.add_full_cart(SLOTS)[1]

    # JSON takes six bytes for a control character, so no layer is larger than this.
    layer = {"settings": {f"{i:060}": "\x01" * 500 for i in range(SETTINGS)}}
    for tablet in tablets + more:
        for kind in ["local", "device"]:
            call(ADMIN, "PUT", f"/tablets/{tablet}/settings/{kind}", layer)
    assert [each["is_ready"] for each in lincoln.readiness()] == [True] * SLOTS + [False] * SLOTS

    transfer = lincoln.offer(maple, cart_id=cart)
    preview = maple.call("GET", f"/transfers/{transfer}/preview?classroom_id={maple.room}")
    accept = ("POST", f"/transfers/{transfer}/accept", {"classroom_id": maple.room})
    assert maple.call(*accept, key="k") == preview

    # The reply is too large to be kept, so a repeat is only told that it has been done.
    assert maple.call(*accept, key="k", refusal=409)["code"] == "already_done"
    assert [len(each["lacks"]["apps"]) for each in maple.readiness()] == [0] * 50 + [APPS] * 50
    assert assigned(lincoln.licenses[0]) == 0 and assigned(maple.licenses[0]) == 50

    empty = add("/carts", classroom_id=lincoln.room, slots=SLOTS)
    transfer = maple.offer(lincoln, tablet_ids=tablets)
    lincoln.call("POST", f"/transfers/{transfer}/accept", {"cart_id": empty})
    assert assigned(lincoln.licenses[0]) == SLOTS and assigned(maple.licenses[0]) == 0

    lincoln.call("PUT", f"/classrooms/{lincoln.room}/needs", {"app_ids": []})
    released = lincoln.call("POST", f"/carts/{empty}/release-unneeded-licenses")["released"]
    assert released == SLOTS * APPS


def busy_day(apps):
    """Twelve schools each accept a cart at once, and compete for the district's seats."""
    schools = [School(f"S{i}", apps, 10) for i in range(12)]
    carts = [school.add_full_cart(30)[0] for school in schools]
    shared = [add("/licenses", app_id=app, owner="district", purchased=100) for app in apps]
    receivers = schools[1:] + schools[:1]
    offers = [school.offer(to, cart_id=cart) for school, to, cart in zip(schools, receivers, carts)]

    def accept(school, transfer):
        school.call("POST", f"/transfers/{transfer}/accept", {"classroom_id": school.room})

    with ThreadPoolExecutor(len(schools)) as pool:
        list(pool.map(accept, receivers, offers))
    assert all(assigned(license) == 100 for license in shared)
    assert all(len(school.readiness()) == 30 for school in schools)


def wait_until_up(server):
    for _ in range(600):
        assert server.poll() is None, "the server exited"
        try:
            return call(ADMIN, "GET", "/schools")
        except ConnectionError:
            time.sleep(0.1)
    raise TimeoutError("the server didn't start")


with open("server.log", "w") as log:
    environment = {**os.environ, "ADMIN_TOKEN": ADMIN}
    server = subprocess.Popen([os.environ["PROGRAM"]], env=environment, stderr=log, stdout=log)
try:
    wait_until_up(server)
    catalog = [add("/apps", name=f"{i:0200}") for i in range(APPS)]
    largest_transfer(catalog)
    busy_day(catalog[:10])
finally:
    server.terminate()
    server.wait()
