#!/usr/bin/env python3
"""Students hand tablets back just as those stop working, on a real clock and two real servers."""
import random
import time
from concurrent.futures import ThreadPoolExecutor
from datetime import datetime

from harness import PORT, School, add, running_server, send

PORTS = [PORT, PORT + 1]


def moment(text):
    return datetime.fromisoformat(text.replace("Z", "+00:00"))


def history(school, tablet):
    """Returns the student, the start and the end of each assignment. All must have ended."""
    page = school.call("GET", f"/tablets/{tablet}/students")
    items = page["items"]
    while page.get("next"):
        page = school.call("GET", f"/tablets/{tablet}/students?after={page['next']}")
        items += page["items"]
    return [(each["student_id"], moment(each["started_at"]), moment(each["ended_at"])) for each in items]


def last_students(school, tablet):
    return [each["student_id"] for each in school.call("GET", f"/tablets/{tablet}")["last_students"]]


def checked_in_as_missing(lincoln, maple, ann, bo):
    """Eight carts are accepted at once, as Bo hands back his share of the tablet that each lacks."""
    carts = [lincoln.add_full_cart(30) for _ in range(8)]
    lost = [tablets[0] for _, tablets in carts]
    for tablet in lost:
        for student in [ann, bo]:
            lincoln.call("PUT", f"/tablets/{tablet}/students/{student}")
    offers = [lincoln.offer(maple, cart_id=cart) for cart, _ in carts]

    def accept(offer, tablet):
        maple.call("POST", f"/transfers/{offer}/accept", {"classroom_id": maple.room, "missing_ids": [tablet]})

    def hand_back(tablet):
        time.sleep(random.random())
        return send(lincoln.token, "DELETE", f"/tablets/{tablet}/students/{bo}")[0]

    with ThreadPoolExecutor(2 * len(carts)) as pool:
        accepted, statuses = pool.map(accept, offers, lost), pool.map(hand_back, lost)
        list(accepted)

    for tablet, status in zip(lost, statuses):
        ended = {student: end for student, _, end in history(lincoln, tablet)}
        listed = last_students(lincoln, tablet)
        if status == 204:
            assert listed == [ann] and ended[ann] > ended[bo], (listed, ended)
        else:
            assert status == 404 and listed == [ann, bo] and ended[ann] == ended[bo], (status, listed, ended)


def marked_damaged(lincoln, tablet, ann, others, ports):
    """Ann keeps a tablet, while others borrow it and hand it back until it's marked damaged."""
    lincoln.call("PUT", f"/tablets/{tablet}/students/{ann}")

    def is_left_with_it(student):
        path, port = f"/tablets/{tablet}/students/{student}", random.choice(ports)
        while (lent := send(lincoln.token, "PUT", path, port=port)[0]) == 204:
            if (returned := send(lincoln.token, "DELETE", path, port=port)[0]) != 204:
                assert returned == 404, returned
                return True
        assert lent == 409, lent
        return False

    with ThreadPoolExecutor(len(others)) as pool:
        are_left = pool.map(is_left_with_it, others)
        time.sleep(0.03 * random.random())
        lincoln.call("PUT", f"/tablets/{tablet}/condition", {"condition": "damaged"})

    holders = [ann] + [student for student, is_left in zip(others, are_left) if is_left]
    assignments = history(lincoln, tablet)
    assert last_students(lincoln, tablet) == holders, (holders, assignments)
    assert all(start < end for _, start, end in assignments), assignments

    # Each request has a time of its own, and only the last can have ended several.
    times = {moment for _, start, end in assignments for moment in [start, end]}
    assert len(times) == 2 * len(assignments) - len(holders) + 1, assignments


with running_server(PORTS[0]), running_server(PORTS[1]):
    apps = [add("/apps", name=f"App {i}") for i in range(40)]
    for app in apps:
        add("/licenses", app_id=app, owner="district", purchased=100_000)
    lincoln, maple = School("LIN", [], 0), School("MAP", apps, 0)
    ann, *others = [add("/students", name=name, classroom_id=lincoln.room) for name in ["Ann", "Bo", "Cy", "Di"]]

    for ports in [PORTS[:1], PORTS]:
        for tablet in lincoln.add_full_cart(60)[1]:
            marked_damaged(lincoln, tablet, ann, others, ports)
    for _ in range(3):
        checked_in_as_missing(lincoln, maple, ann, others[0])
