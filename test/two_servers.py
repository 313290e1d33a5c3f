#!/usr/bin/env python3
# Runs two copies of the built server on one database, and checks that:
# - When two admins disable each other at once, one remains.
# - Moves, corrections and forms that race for the same pieces take turns.
# - A courier's arrival that races a piece's return can't take the piece back.
# - A body that its route doesn't take is refused, whole or in chunks.
# - Sessions and histories outlast a kill, and a form that's cut off is entered whole or not at all.
# - The largest forms and corrections that fit in a request are saved, and can be read back.
import http.client
import json
import os
import random
import socket
import subprocess
import time
from concurrent.futures import ThreadPoolExecutor
from datetime import datetime, timedelta

PORTS = [int(os.environ["PORT"]), int(os.environ["PORT"]) + 1]
PASSWORD = "the admin's password for tests"
MAX_BODY = 65_536
servers = []
token = None


def start(port, admin="admin"):
    settings = {"PORT": str(port), "ADMIN_NAME": admin, "ADMIN_PASSWORD": PASSWORD}
    with open(f"{port}.log", "a") as log:
        server = subprocess.Popen([os.environ["PROGRAM"]], env={**os.environ, **settings}, stderr=log)
    servers.append(server)
    while server.poll() is None:
        try:
            return socket.create_connection(("127.0.0.1", port)).close()
        except ConnectionRefusedError:
            time.sleep(0.05)
    raise AssertionError("the server didn't start: " + open(f"{port}.log").read())


def kill_all():
    while servers:
        server = servers.pop()
        server.kill()
        server.wait()


def encode(body):
    return json.dumps(body, separators=(",", ":"))


def call(path, body=None, copy=0, by=None):
    """Sends a POST if there's a body, and otherwise a GET. Returns the status and the JSON."""
    headers = {"Content-Type": "application/json"}
    if by or token:
        headers["Authorization"] = f"Bearer {by or token}"
    connection = http.client.HTTPConnection("127.0.0.1", PORTS[copy], timeout=60)
    connection.request("GET" if body is None else "POST", path, body and encode(body), headers)
    response = connection.getresponse()
    reply = json.loads(response.read() or "null")
    connection.close()
    return response.status, reply


def must(path, body=None):
    status, reply = call(path, body)
    assert status in (200, 201), (path, status, reply)
    return reply


def every_item(path, query=""):
    page = must(f"{path}?{query}")
    items = page["items"]
    while page.get("next"):
        page = must(f"{path}?{query}&after={page['next']}")
        items += page["items"]
    return items


def hour(n):
    return (datetime(2000, 1, 1) + timedelta(hours=n)).strftime("%Y-%m-%dT%H:%M:%SZ")


def add_piece(number):
    return must("/pieces", {"accession_number": number, "title": "Untitled"})["id"]


def racing_changes_never_overlap(rooms):
    """Eight desks change three pieces at once. Each change that's accepted adds one stay, no stays
    overlap, and searches by place agree. Returns each piece's stays."""
    pieces = [add_piece(f"race {n}") for n in range(3)]

    def send(n):
        rng = random.Random(n)
        piece, room = rng.choice(pieces), rng.choice(rooms)
        if n % 2:
            path, body = "moves", {"place_id": room, "at": hour(100 + n // 10)}
        else:
            begins = rng.randrange(90)
            stay = {"place_id": room, "arrived_at": hour(begins), "left_at": hour(begins + 3)}
            path, body = "corrections", {"reason": "Late form", "add": [stay]}
        status, reply = call(f"/pieces/{piece}/{path}", body, copy=rng.randrange(2))
        assert status in (201, 409), (status, reply)
        return status

    with ThreadPoolExecutor(8) as desks:
        statuses = list(desks.map(send, range(400)))

    histories = {piece: every_item(f"/pieces/{piece}/stays") for piece in pieces}
    assert sum(map(len, histories.values())) == statuses.count(201) > 30
    for stays in histories.values():
        for earlier, later in zip(stays, stays[1:]):
            assert earlier["left_at"] and earlier["left_at"] <= later["arrived_at"], (earlier, later)

    for room in rooms:
        expected = [
            stay["id"]
            for stays in histories.values()
            for previous, stay in zip([{}] + stays, stays)
            if room in (previous.get("place_id"), stay["place_id"])
        ]
        found = [move["id"] for move in every_item("/moves", f"place_id={room}")]
        assert sorted(found) == sorted(expected), room
    return histories


def one_of_two_admins_remains():
    """Two admins disable each other at once, each through their own server."""
    def log_in(name):
        return must("/login", {"name": name, "password": PASSWORD})

    admins = [log_in("admin"), log_in("second")]

    def disable(n):
        return call(f"/accounts/{admins[1 - n]['id']}/disable", "", copy=n, by=admins[n]["token"])[0]

    with ThreadPoolExecutor(2) as desks:
        for _ in range(20):
            statuses = list(desks.map(disable, range(2)))
            assert sorted(statuses) == [204, 401], statuses
            winner, loser = admins[statuses.index(204)], admins[statuses.index(401)]
            assert call(f"/accounts/{loser['id']}/enable", "", by=winner["token"])[0] == 204
            loser.update(log_in(loser["name"]))


def courier_cannot_undo_a_return(vault):
    """A courier keeps sending an arrival to one server, while the other records the return."""
    courier = must("/accounts")["items"][0]["id"]
    borrower = must("/places", {"name": "Harbor Museum", "kind": "loan"})["id"]
    trip = {"courier_id": courier, "place_id": borrower, "starts_at": hour(0), "ends_at": hour(10**6)}
    with ThreadPoolExecutor(4) as phones:
        for n in range(30):
            piece = add_piece(f"lent {n}")
            arrival = f"/trips/{must('/trips', {**trip, 'piece_id': piece})['id']}/arrival"
            must(arrival, {"at": hour(1)})
            replies = phones.map(lambda _: call(arrival, {"at": hour(3)}, copy=1), range(8))
            must(f"/pieces/{piece}/moves", {"place_id": vault, "at": hour(2)})
            for status, reply in replies:
                assert status == 404 or reply.get("code") == "already_there", (status, reply)
            assert must(f"/pieces/{piece}/location")["place"]["id"] == vault


def unwanted_bodies_are_refused(room):
    """Sends the largest bodies to routes that take none, whole and in chunks."""
    space = b" " * (MAX_BODY - 7)
    bodies = [(b"", 200), (b"{     %s}" % space, 200), (b'{%s"x":1}' % space, 400)]
    for path in ("/places", f"/places/{room}/contents"):
        for body, status in bodies + [(b" " * (MAX_BODY + 1), 413)]:
            for sent in (body, iter([body[:9], body[9:]])):
                connection = http.client.HTTPConnection("127.0.0.1", PORTS[0], timeout=60)
                connection.request("GET", path, sent, {"Authorization": f"Bearer {token}"})
                assert connection.getresponse().status == status, (path, len(body))
                connection.close()


def long_history_can_be_changed(rooms):
    """Gives one piece about 10,000 stays, which is a move a day for 27 years."""
    piece, count = add_piece("restless"), 0
    while count < 10_000:
        body = {"reason": "Old ledger", "add": []}
        while len(encode(body)) < MAX_BODY - 100:
            stay = {"place_id": rooms[count % 3], "arrived_at": hour(count), "left_at": hour(count + 1)}
            body["add"].append(stay)
            count += 1
        must(f"/pieces/{piece}/corrections", body)

    must(f"/pieces/{piece}/moves", {"place_id": rooms[0]})
    assert must(f"/pieces/{piece}/location?at={hour(7_000)}")["place"]["id"] == rooms[7_000 % 3]

    ids = [stay["id"] for stay in every_item(f"/pieces/{piece}/stays")]
    assert len(ids) == count + 1
    amendments = [{"id": id, "note": "x"} for id in ids[:2_800]]
    must(f"/pieces/{piece}/corrections", {"reason": "Checked", "amend": amendments})
    must(f"/pieces/{piece}/corrections", {"reason": "Wrong piece", "remove": ids[:-1]})
    assert len(every_item(f"/pieces/{piece}/stays")) == 1
    assert len(every_item(f"/pieces/{piece}/corrections")[-1]["stays"]["before"]) == count


def large_records_are_read_back(rooms):
    """Corrects a hundred stays that have the longest notes, until their records come to 100 MB."""
    piece, ids, made = add_piece("much annotated"), [], []
    for n in range(100):
        move = {"place_id": rooms[n % 3], "at": hour(n), "note": "n" * 4_000}
        ids.append(must(f"/pieces/{piece}/moves", move)["id"])

    for n in range(120):
        body = {"reason": "Checked", "amend": [{"id": id, "moved_by": f"Porter {n}"} for id in ids]}
        made.append(must(f"/pieces/{piece}/corrections", body))

    assert every_item(f"/pieces/{piece}/corrections") == made


def stock(rooms):
    """Adds 200 pieces with the longest accession numbers. Each has 50 stays of 100 hours."""
    numbers = [f"{n:03}" + "🖼" * 497 for n in range(200)]
    ledger = [
        {"place_id": rooms[n % 2], "arrived_at": hour(100 * n), "left_at": hour(100 * n + 100)}
        for n in range(50)
    ]
    for number in numbers:
        must(f"/pieces/{add_piece(number)}/corrections", {"reason": "Old ledger", "add": ledger})
    return numbers


def visit(numbers, lab, begins):
    times = {"at": hour(begins), "until": hour(begins + 1)}
    return {"reason": f"Form {begins}", "accession_numbers": numbers, "place_id": lab, **times}


def visitors(lab, begins):
    present = every_item(f"/places/{lab}/contents", f"at={hour(begins)}")
    return sorted(piece["accession_number"] for piece in present)


def largest_forms_are_entered(numbers, lab):
    began = time.monotonic()
    assert len(must("/forms", visit(numbers, lab, 10))["corrections"]) == 200
    assert time.monotonic() - began < 3

    longest = {"reason": "🖼" * 500, "moved_by": "🖼" * 500, "note": "🖼" * 4_000}
    last = must("/forms", {**visit(numbers, lab, 20), **longest})["corrections"][-1]
    assert every_item(f"/pieces/{last['piece_id']}/corrections")[-1] == last
    assert visitors(lab, 10) == visitors(lab, 20) == numbers

    status, reply = call("/forms", visit(numbers, lab, 20))
    assert status == 409 and [piece["accession_number"] for piece in reply["pieces"]] == numbers


def racing_forms_are_entered_once(numbers, lab):
    """Three forms are each sent to both servers at once, with their pieces shuffled."""
    def send(n):
        shuffled = random.Random(n).sample(numbers, len(numbers))
        return call("/forms", visit(shuffled, lab, 30 + n // 2 * 2), copy=n % 2)[0]

    with ThreadPoolExecutor(6) as desks:
        statuses = list(desks.map(send, range(6)))

    for n in (0, 2, 4):
        assert sorted(statuses[n : n + 2]) == [201, 409], statuses
        assert visitors(lab, 30 + n) == numbers and visitors(lab, 31 + n) == []


def killed_forms_are_all_or_nothing(numbers, lab):
    """Kills the server at several points in a form. Sending it again then finds all of it or none."""
    for n, delay in enumerate([0.05, 0.1, 0.2, 0.3, 0.5]):
        form = visit(numbers, lab, 50 + 2 * n)
        with ThreadPoolExecutor(1) as desk:
            desk.submit(call, "/forms", form)
            time.sleep(delay)
            kill_all()

        start(PORTS[0])
        status, reply = call("/forms", form)
        assert status == 201 or len(reply["pieces"]) == 200, (status, reply)
        assert visitors(lab, 50 + 2 * n) == numbers


try:
    start(PORTS[0])
    start(PORTS[1], admin="second")
    one_of_two_admins_remains()
    token = must("/login", {"name": "admin", "password": PASSWORD})["token"]
    rooms = [must("/places", {"name": f"Room {n}", "kind": "gallery"})["id"] for n in range(3)]
    histories = racing_changes_never_overlap(rooms)
    courier_cannot_undo_a_return(rooms[0])
    unwanted_bodies_are_refused(rooms[0])

    # The session and the histories outlast both servers.
    kill_all()
    start(PORTS[0])
    for piece, stays in histories.items():
        assert every_item(f"/pieces/{piece}/stays") == stays

    long_history_can_be_changed(rooms)
    large_records_are_read_back(rooms)

    start(PORTS[1])
    numbers = stock(rooms)
    lab = must("/places", {"name": "Lab", "kind": "lab"})["id"]
    largest_forms_are_entered(numbers, lab)
    racing_forms_are_entered_once(numbers, lab)
    killed_forms_are_all_or_nothing(numbers, lab)
finally:
    kill_all()
