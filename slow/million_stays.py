#!/usr/bin/env python3
# Checks that searches of a million stays and a courier's list take under a second, and a form for
# 200 of their pieces under three. Loading them takes some minutes, so the gate doesn't run this. It
# needs psql, and an empty database in DATABASE_URL:
#
#     stet build && DATA=$(mktemp -d) kit/bin/with-database slow/million_stays.py
import json
import os
import subprocess
import time
from urllib.error import URLError
from urllib.parse import urlencode
from urllib.request import Request, urlopen

PORT = os.environ.get("PORT", "8091")
PASSWORD = "the admin's password for tests"
BUSY, CLOSED, RARE, INTAKE, UNUSED = 1, 2, 3, 4, 5

# 20,000 pieces have 50 stays each, and a tenth of those end in a gap. They're entered a piece at a
# time, as from old ledgers, so the table isn't in order of time.
RECORDS = f"""
insert into place (name, kind) select 'Room ' || n, 'gallery' from generate_series(1, 50) n;
insert into piece (accession_number, title) select n, 'Study' from generate_series(1, 20000) n;
insert into stay (piece_id, place_id, arrived_at, left_at, moved_by, recorded_by, note)
select piece,
  case when n = 0 then {INTAKE} when n = 7 and piece % 4000 = 0 then {RARE}
    when n % 2 = 0 and n < 25 then {CLOSED} when n % 2 = 0 then {BUSY} else 6 + (piece + n) % 45 end,
  at, at + interval '100 days' - interval '30 minutes' * ((piece + n) % 10 = 0)::int,
  case when piece = 77 and n = 3 then 'Émile Roux' when n < 2 then 'Former Hand'
    when n < 4 then 'Пётр Смирнов' when piece % 3 = 0 then 'Ольга Белова ' || piece * 50 + n
    else 'Porter Johansson ' || piece % 997 end,
  'registrar' || piece % 7, ''
from generate_series(1, 20000) piece, generate_series(0, 49) n, lateral (
  select timestamptz '2000-01-01Z' + n * interval '100 days'
    + piece * 7919 % 20000 * interval '7 minutes' as at) time
order by piece, n;
analyze stay, move_place, piece
"""

# Each search, and how many moves its first page has.
SEARCHES = [
    ({}, 200),
    ({"piece_id": 77}, 50),
    ({"place_id": BUSY}, 200),
    ({"place_id": CLOSED}, 200),
    ({"place_id": RARE}, 10),
    ({"place_id": INTAKE}, 200),
    ({"place_id": UNUSED}, 0),
    ({"person": "émile"}, 1),
    ({"person": "porter"}, 200),
    ({"person": "former"}, 200),
    ({"person": "пётр"}, 200),
    ({"person": "ольга беловская"}, 0),
    ({"person": "porter johansson 9999"}, 0),
    ({"person": "é" * 5_000}, 0),
    ({"place_id": BUSY, "person": "émile"}, 0),
    ({"place_id": CLOSED, "person": "porter"}, 200),
    ({"place_id": CLOSED, "person": "пётр"}, 200),
    ({"place_id": RARE, "person": "registrar"}, 10),
    ({"place_id": BUSY, "before": "2005-01-01T00:00:00Z"}, 0),
    ({"place_id": CLOSED, "since": "2010-01-01T00:00:00Z"}, 0),
    ({"before": "0000-06-01T00:00:00Z"}, 0),
]


def call(path, body=None, token=None):
    headers = {"Authorization": f"Bearer {token}"} if token else {}
    data = body and json.dumps(body).encode()
    reply = urlopen(Request(f"http://127.0.0.1:{PORT}{path}", data, headers), timeout=60)
    return json.loads(reply.read() or "null")


def run_sql(statements):
    psql = ["psql", "-q", "-v", "ON_ERROR_STOP=1", os.environ["DATABASE_URL"]]
    subprocess.run(psql, input=statements.encode(), check=True)


def log_in(server):
    while server.poll() is None:
        try:
            return call("/login", {"name": "admin", "password": PASSWORD})["token"]
        except URLError:
            time.sleep(0.1)
    raise AssertionError("the server didn't start")


def timed(search, token, path="/moves"):
    began = time.monotonic()
    page = call(f"{path}?{urlencode(search)}", token=token)
    seconds = time.monotonic() - began
    print(f"{seconds:.3f} s  {path} {str(search)[:70]}")
    assert seconds < 1
    return page


def timed_form(token):
    form = {
        "reason": "Inventory",
        "accession_numbers": [str(n) for n in range(100, 20_001, 100)],
        "place_id": UNUSED,
        "at": "2005-01-01T00:00:01Z",
        "until": "2005-01-01T00:00:02Z",
    }
    began = time.monotonic()
    assert len(call("/forms", form, token)["corrections"]) == 200
    seconds = time.monotonic() - began
    print(f"{seconds:.3f} s  a form of 200 pieces")
    assert seconds < 3


def add_courier(count, place, starts_at, token):
    """Returns the token of a new courier, who has a trip for each of the last `count` pieces."""
    name = f"courier{count}to{place}"
    account = call("/accounts", {"name": name, "role": "courier"}, token)
    call("/join", {"code": account["code"], "password": PASSWORD})
    run_sql(f"""
        insert into trip (courier_id, piece_id, place_id, starts_at, ends_at)
        select '{account["id"]}', id, {place}, '{starts_at}', now() + interval '1 day'
        from piece order by id desc limit {count};
        analyze trip""")
    return call("/login", {"name": name, "password": PASSWORD})["token"]


def timed_shipment(count, token):
    """A courier's pieces were all there on this day."""
    courier = add_courier(count, BUSY, "yesterday", token)
    print(f"A courier with {count} trips, and then a registrar:")
    path, when = f"/places/{BUSY}/contents", {"at": "2013-05-31T00:00:00Z"}
    listed = [item["piece_id"] for item in timed(when, courier, path)["items"]]
    assert listed == list(range(20_001 - count, 20_001))[:200], listed
    assert len(timed(when, token, path)["items"]) == 200


def timed_tour(count, token):
    """A courier's pieces have each left several other borrowers, and none has come home."""
    courier = add_courier(count, RARE, "2013-01-01Z", token)
    print(f"A courier with {count} pieces on tour:")
    assert len(timed({}, courier, "/trips")["items"]) == min(count, 200)
    assert timed({}, courier, f"/places/{RARE}/contents")["items"] == []


settings = {"PORT": PORT, "ADMIN_NAME": "admin", "ADMIN_PASSWORD": PASSWORD}
server = subprocess.Popen([os.environ.get("PROGRAM", "tmp/main")], env={**os.environ, **settings})
try:
    token = log_in(server)
    run_sql(RECORDS)
    for search, count in SEARCHES:
        page = timed(search, token)
        assert len(page["items"]) == count, len(page["items"])
        if page.get("next"):
            timed({**search, "after": page["next"]}, token)
    timed_form(token)
    for count in (30, 2_000, 20_000):
        timed_shipment(count, token)
    run_sql(f"update place set kind = 'loan' where id <> {INTAKE}; analyze place")
    for count in (30, 2_000, 20_000):
        timed_tour(count, token)
finally:
    server.kill()
    server.wait()
