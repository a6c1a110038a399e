#!/usr/bin/env python3
"""Runs the built server: the largest transfer, check-in and page that its limits allow, and a busy summer day."""
import time
from concurrent.futures import ThreadPoolExecutor

from harness import ADMIN, School, add, call, running_server, send

SLOTS, APPS, SETTINGS = 100, 200, 100


def assigned(license):
    return call(ADMIN, "GET", f"/licenses/{license}")["assigned"]


def largest_transfer(apps):
    """A full cart, with every app and every setting, goes to a school that has half the seats."""
    lincoln, maple = School("LIN", apps, SLOTS), School("MAP", apps, SLOTS // 2)
    cart, tablets = lincoln.add_full_cart(SLOTS)
    more = lincoln.add_full_cart(SLOTS)[1]

    # JSON takes six bytes for a control character, so no layer is larger than this.
    layer = {"settings": {f"{i:060}": "\x01" * 500 for i in range(SETTINGS)}}
    for tablet in tablets + more:
        for kind in ["local", "device"]:
            call(ADMIN, "PUT", f"/tablets/{tablet}/settings/{kind}", layer)
    assert [each["is_ready"] for each in lincoln.readiness()] == [True] * SLOTS + [False] * SLOTS

    transfer = lincoln.offer(maple, cart_id=cart)
    preview = maple.call("GET", f"/transfers/{transfer}/preview?classroom_id={maple.room}")
    accept = ("POST", f"/transfers/{transfer}/accept", {"classroom_id": maple.room})
    assert maple.call(*accept, key="k") == preview

    # The reply is too large to be kept, so a repeat is only told that it has been done.
    assert maple.call(*accept, key="k", refusal=409)["code"] == "already_done"
    assert [len(each["lacks"]["apps"]) for each in maple.readiness()] == [0] * 50 + [APPS] * 50
    assert assigned(lincoln.licenses[0]) == 0 and assigned(maple.licenses[0]) == 50

    empty = add("/carts", classroom_id=lincoln.room, slots=SLOTS)
    transfer = maple.offer(lincoln, tablet_ids=tablets)
    lincoln.call("POST", f"/transfers/{transfer}/accept", {"cart_id": empty})
    assert assigned(lincoln.licenses[0]) == SLOTS and assigned(maple.licenses[0]) == 0

    lincoln.call("PUT", f"/classrooms/{lincoln.room}/needs", {"app_ids": []})
    released = lincoln.call("POST", f"/carts/{empty}/release-unneeded-licenses")["released"]
    assert released == SLOTS * APPS


def largest_check_in(apps):
    """Half of a full cart is damaged or missing, and the other half gets the seats that it frees."""
    oak, elm = School("OAK", apps, 0), School("ELM", apps, 0)
    shared = [add("/licenses", app_id=app, owner="district", purchased=SLOTS // 2) for app in apps]
    cart, tablets = oak.add_full_cart(SLOTS)
    damaged, missing = tablets[:25], tablets[25:50]

    transfer = oak.offer(elm, cart_id=cart)
    lists = f"damaged_ids={','.join(map(str, damaged))}&missing_ids={','.join(map(str, missing))}"
    preview = elm.call("GET", f"/transfers/{transfer}/preview?classroom_id={elm.room}&{lists}")

    # An id may be repeated, so the lists are limited only by the size of a request.
    report = {"classroom_id": elm.room, "damaged_ids": damaged * 2000, "missing_ids": missing * 2000}
    assert elm.call("POST", f"/transfers/{transfer}/accept", report) == preview
    assert preview["missing_ids"] == missing
    assert [each["is_ready"] for each in elm.readiness()] == [False] * 25 + [True] * 50
    outcomes = [each["outcome"] for each in oak.call("GET", f"/transfers/{transfer}")["tablets"]]
    assert outcomes == ["damaged"] * 25 + ["missing"] * 25 + ["arrived"] * 50

    elm.call("PUT", f"/tablets/{tablets[-1]}/condition", {"condition": "damaged"})
    spare = add("/carts", classroom_id=oak.room, slots=1)
    oak.call("PUT", f"/tablets/{missing[0]}/condition", {"condition": "working", "cart_id": spare})
    assert [each["is_ready"] for each in oak.readiness()] == [True]
    assert assigned(shared[0]) == assigned(shared[-1]) == SLOTS // 2


def largest_page():
    """A full page of tablets stop working, each shared by ten students with the longest names."""
    ash = School("ASH", [], 0)
    tablets = ash.add_full_cart(SLOTS)[1] + ash.add_full_cart(SLOTS)[1]
    students = [add("/students", name=f"{i:0200}", classroom_id=ash.room) for i in range(20)]
    groups = [students[i % 2 :: 2] for i in range(len(tablets))]
    for tablet, group, condition in zip(tablets, groups, ["damaged"] * SLOTS + ["missing"] * SLOTS):
        for student in reversed(group):
            ash.call("PUT", f"/tablets/{tablet}/students/{student}")
        ash.call("PUT", f"/tablets/{tablet}/condition", {"condition": condition})

    page = ash.call("GET", "/tablets?limit=200")["items"]
    assert [[last["student_id"] for last in each["last_students"]] for each in page] == groups
    assert page == [ash.call("GET", f"/tablets/{tablet}") for tablet in tablets]


def busy_day(apps):
    """Twelve schools each accept a cart at once, and compete for the district's seats."""
    schools = [School(f"S{i}", apps, 10) for i in range(12)]
    carts = [school.add_full_cart(30)[0] for school in schools]
    shared = [add("/licenses", app_id=app, owner="district", purchased=100) for app in apps]
    receivers = schools[1:] + schools[:1]
    offers = [school.offer(to, cart_id=cart) for school, to, cart in zip(schools, receivers, carts)]

    def accept(school, transfer):
        school.call("POST", f"/transfers/{transfer}/accept", {"classroom_id": school.room})

    with ThreadPoolExecutor(len(schools)) as pool:
        list(pool.map(accept, receivers, offers))
    assert all(assigned(license) == 100 for license in shared)
    assert all(len(school.readiness()) == 30 for school in schools)


def healthy_rush(apps):
    """Twenty carts are accepted at once, which takes every connection that a transaction may have."""
    fir, yew = School("FIR", [], 0), School("YEW", apps, 20 * 30)
    offers = [fir.offer(yew, cart_id=fir.add_full_cart(30)[0]) for _ in range(20)]
    with ThreadPoolExecutor(len(offers)) as pool:
        body = {"classroom_id": yew.room}
        accepts = [pool.submit(yew.call, "POST", f"/transfers/{offer}/accept", body) for offer in offers]
        while not all(each.done() for each in accepts):
            assert send("", "GET", "/healthz") == (200, b"ok")
            time.sleep(0.1)
    assert all(len(each.result()["tablets"]) == 30 for each in accepts)


with running_server():
    catalog = [add("/apps", name=f"{i:0200}") for i in range(APPS)]
    largest_transfer(catalog)
    busy_day(catalog[:10])
    largest_check_in([add("/apps", name=f"Shared {i}") for i in range(APPS)])
    largest_page()
    healthy_rush(catalog[:40])
