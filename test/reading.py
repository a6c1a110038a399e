#!/usr/bin/env python3
"""Tests that a request doesn't read much more from the database than its reply needs.

A page has up to 200 tablets, so whatever is read for each and then dropped can use up the
request's CPU time. Several schools send the same requests, but all except the first have loaded
their tablets with something extra. A request may read more for them only if it also says more.
This counts bytes, so it doesn't depend on how fast the machine is.
"""
import json
import os
import re
import socket
import socketserver
import threading
from pathlib import Path
from urllib.parse import urlsplit

from harness import ADMIN, School, add, call, running_server

DATABASE = urlsplit(os.environ["DATABASE_URL"])
SOURCE = Path(__file__).resolve().parent.parent / "src"
TABLETS, EXTRAS = 30, 10

# A row may be longer than its JSON, and later schools have longer ids.
BYTES_PER_BYTE, SLACK = 2, 1000


class Relay(socketserver.BaseRequestHandler):
    """Stands between the server and Postgres, and notes the size of each select's rows."""

    sizes = []

    def handle(self):
        with socket.create_connection((DATABASE.hostname, DATABASE.port)) as database:
            for each in [self.request, database]:
                each.setsockopt(socket.IPPROTO_TCP, socket.TCP_NODELAY, 1)
            threading.Thread(target=self.pass_statements, args=[database], daemon=True).start()
            answers, size = database.makefile("rb"), 0
            while head := answers.read(5):
                body = answers.read(int.from_bytes(head[1:], "big") - 4)
                if head.startswith(b"D"):  # A row
                    size += len(body)
                elif head.startswith(b"C"):  # A statement's end. A write has a row for each it changed.
                    self.sizes.append(size if body.startswith(b"SELECT") else 0)
                    size = 0
                self.request.sendall(head + body)

    def pass_statements(self, database):
        while sent := self.request.recv(65536):
            database.sendall(sent)
        database.shutdown(socket.SHUT_WR)


def start_relay():
    """Returns the DATABASE_URL that goes through it."""
    relay = socketserver.ThreadingTCPServer(("127.0.0.1", 0), Relay)
    relay.daemon_threads = True
    threading.Thread(target=relay.serve_forever, daemon=True).start()
    user = DATABASE.netloc.rpartition("@")[0]
    address = f"{user}@127.0.0.1:{relay.server_address[1]}"
    return DATABASE._replace(netloc=address, query="sslmode=disable").geturl()


def configure(tablets, value):
    for tablet in tablets:
        for kind in ["local", "device"]:
            call(ADMIN, "PUT", f"/tablets/{tablet}/settings/{kind}", {"settings": {"wifi": value}})


def lend(school, tablets):
    student = add("/students", name="Ann", classroom_id=school.room)
    for tablet in tablets:
        school.call("PUT", f"/tablets/{tablet}/students/{student}")
    return student


def nothing_extra(school, tablets):
    pass


def longer_settings(school, tablets):
    configure(tablets, "x" * 500)


def unneeded_licenses(school, tablets):
    for i in range(EXTRAS):
        app = add("/apps", name=f"Unneeded {i}")
        license = add("/licenses", app_id=app, owner="school", school_id=school.id, purchased=TABLETS)
        for tablet in tablets:
            school.call("PUT", f"/tablets/{tablet}/licenses/{license}")


def more_students(school, tablets):
    for _ in range(EXTRAS):
        lend(school, tablets)


def past_students(school, tablets):
    for _ in range(EXTRAS):
        student = lend(school, tablets)
        for tablet in tablets:
            school.call("DELETE", f"/tablets/{tablet}/students/{student}")


def read_routes():
    """Returns the path of each GET route, including any that's added later."""
    source = "".join(file.read_text() for file in sorted(SOURCE.glob("*.stet")))
    return re.findall(r'router\.(?:get|query)\(\s*"GET ([^"]+)"', source)


def costs(code, app, load):
    """Returns how many bytes each request reads and replies with, at a new school."""
    school = School(code, [app], TABLETS)
    needs = {"app_ids": [app], "settings": ["wifi"], "student": True}
    school.call("PUT", f"/classrooms/{school.room}/needs", needs)
    next_room = add("/classrooms", school_id=school.id, code="202")
    cart, tablets = school.add_full_cart(TABLETS)
    configure(tablets, "x")
    lend(school, tablets)
    load(school, tablets)

    ids = {
        "schools": school.id,
        "classrooms": school.room,
        "carts": cart,
        "tablets": tablets[0],
        "licenses": school.licenses[0],
    }
    found = {}

    def measure(method, route, body=None, when=""):
        path = re.sub(r"(\w+)/:id", lambda match: f"{match[1]}/{ids[match[1]]}", route)
        Relay.sizes.clear()
        reply = school.call(method, f"{path}?classroom_id={next_room}" if "preview" in path else path, body)
        assert any(Relay.sizes), "the relay saw no rows"
        found[f"{method} {route}{when}"] = (sum(Relay.sizes), len(json.dumps(reply)))
        return reply

    # Of the writes, these are the ones that work on many tablets.
    measure("POST", "/carts/:id/assign-licenses")
    ids["transfers"] = measure("POST", "/transfers", {"to_school_id": school.id, "cart_id": cart})["id"]
    for route in read_routes():
        measure("GET", route)
    measure("POST", "/transfers/:id/accept", {"classroom_id": next_room})
    measure("POST", "/carts/:id/release-unneeded-licenses")

    for tablet in tablets:
        school.call("PUT", f"/tablets/{tablet}/condition", {"condition": "damaged"})
    for route in ["/tablets", "/tablets/:id"]:
        measure("GET", route, when=" when damaged")
    return found


with running_server(DATABASE_URL=start_relay()):
    math = add("/apps", name="Math")
    plain = costs("PLAIN", math, nothing_extra)
    assert "GET /classrooms/:id/readiness" in plain, "the routes weren't found"
    wasteful = []
    for i, load in enumerate([longer_settings, unneeded_licenses, more_students, past_students]):
        for request, (read, replied) in costs(f"LOAD{i}", math, load).items():
            more_read, more_replied = read - plain[request][0], replied - plain[request][1]
            if more_read > BYTES_PER_BYTE * max(more_replied, 0) + SLACK:
                wasteful.append(
                    f"{load.__name__}: {request} reads {more_read} more bytes, to reply with {more_replied} more"
                )
    assert not wasteful, "\n" + "\n".join(wasteful)
