#!/usr/bin/env python3
"""Runs two copies of the server on one database, with racing returns and the largest sheets."""
import json
import os
import subprocess
import time
import urllib.error
import urllib.request
import uuid
from collections import Counter
from concurrent.futures import ThreadPoolExecutor
from contextlib import contextmanager
from functools import partial

ADMIN = "a-token-for-this-script-only"
PORTS = [int(os.environ["PORT"]) + copy for copy in range(2)]
MAX_PIECES = 1000


def call(token, path, body=None, copy=0, expected=(200, 201, 204)):
    request = urllib.request.Request(
        f"http://127.0.0.1:{PORTS[copy]}{path}",
        data=None if body is None else json.dumps(body).encode(),
        headers={
            "authorization": f"Bearer {token}",
            "content-type": "application/json",
            "idempotency-key": str(uuid.uuid4()),
        },
    )
    began = time.monotonic()
    try:
        reply = urllib.request.urlopen(request, timeout=60)
    except urllib.error.HTTPError as refusal:
        reply = refusal
    text = reply.read()
    if time.monotonic() - began > 1:
        print(f"{path} took {time.monotonic() - began:.1f} s")
    assert reply.status in expected, (path, reply.status, text)
    return json.loads(text) if text else None


def every(token, path):
    page = call(token, path)
    items = page["items"]
    while page.get("next"):
        page = call(token, f"{path}{'&' if '?' in path else '?'}after={page['next']}")
        items += page["items"]
    return items


def add_party(role):
    return call(ADMIN, "/accounts", {"name": role, "role": role})["token"]


def book(crew, kit_id, starts_at="2020-01-01T00:00:00Z", ends_at="2020-01-03T00:00:00Z"):
    return call(crew, "/bookings", {"kit_id": kit_id, "starts_at": starts_at, "ends_at": ends_at})


def rent(lender, crew, lines):
    booking = book(crew, call(lender, "/kits", {"name": "Kit"})["id"])
    return call(lender, f"/bookings/{booking['id']}/handover", {"lines": lines})


def take_back(lender, booking, lines, copy=0):
    call(lender, f"/bookings/{booking['id']}/return", {"lines": lines}, copy)


def take_back_late(lender, booking, lines, copy=0, **options):
    """Returns the refusal's code and field, or None if the sheet was recorded."""
    path = f"/bookings/{booking['id']}/late-returns"
    reply = call(lender, path, {"lines": lines, **options}, copy, expected=(200, 409))
    return (reply.get("code"), reply.get("field")) if "error" in reply else None


def batteries(count):
    return [{"model_id": 1, "count": count}]


def lenses(prefix):
    return [{"model_id": 2, "serial": f"{prefix}{n:063}"} for n in range(MAX_PIECES)]


def race_returns(lenders):
    """In each of ten shoots, two kits are two batteries short, and the third has three too many."""
    crews = [add_party("crew") for _ in range(10)]
    returns = [
        (lender, rent(lender, crew, batteries(4)), batteries(count), at % 2)
        for crew in crews
        for at, (lender, count) in enumerate(zip(lenders, [2, 7, 2]))
    ]
    with ThreadPoolExecutor(12) as pool:
        list(pool.map(lambda arguments: take_back(*arguments), returns))
    for crew in crews:
        statuses = sorted(shortage["status"] for shortage in every(crew, "/shortages"))
        assert statuses == ["lost", "swapped", "swapped", "swapped"], statuses


def swap_largest_kits(ann, bo):
    """Two full kits come back in each other's bags, first with serial numbers and then counted."""
    crew = add_party("crew")
    before = len(every(ADMIN, "/transfers"))
    for ours, theirs in [(lenses("A"), lenses("B")), (batteries(MAX_PIECES), lenses("C"))]:
        first, second = rent(ann, crew, ours), rent(bo, crew, theirs)
        book(crew, first["kit_id"], "2999-01-01T00:00:00Z", "2999-01-03T00:00:00Z")
        take_back(ann, first, theirs)
        take_back(bo, second, [])
        call(bo, f"/bookings/{second['id']}/late-returns", {"lines": ours}, copy=1)
    assert len(every(ADMIN, "/transfers")) == before + 4 * MAX_PIECES
    assert len(every(ADMIN, f"/support/unresolved-pieces?kit_id={first['kit_id']}")) == MAX_PIECES
    incomplete = every(ADMIN, "/support/incomplete-bookings")
    assert [len(booking["shortage_ids"]) for booking in incomplete] == [MAX_PIECES] * 2


def hand_over_largest_kit_late(ann, bo):
    """A full kit is in another lender's return before its own handover is recorded, first as a
    surplus and then having gone out with their kit."""
    crew = add_party("crew")
    for lent, kit in [(batteries(1), lenses("D")), (lenses("E"), lenses("E"))]:
        take_back(bo, rent(bo, crew, lent), kit)
        late = rent(ann, crew, kit)
        take_back(ann, late, [])
        shortages = every(ann, f"/shortages?booking_id={late['id']}")
        assert [shortage["status"] for shortage in shortages] == ["swapped"] * MAX_PIECES


def release_largest_kit(ann, bo):
    """Support releases a full kit from another lender's return, before its own kit is booked."""
    crew = add_party("crew")
    over = rent(bo, crew, batteries(1))
    take_back(bo, over, lenses("F"))
    for surplus in every(bo, f"/surpluses?booking_id={over['id']}"):
        call(ADMIN, f"/surpluses/{surplus['id']}/release", {})
    late = rent(ann, crew, lenses("F"))
    take_back(ann, late, [])
    shortages = every(ann, f"/shortages?booking_id={late['id']}")
    assert [shortage["status"] for shortage in shortages] == ["swapped"] * MAX_PIECES


def refuse_largest_late_returns(ann, bo):
    """A full late return meets a full kit's transfers, and another is sent to both servers."""
    crew = add_party("crew")
    full = batteries(1) * MAX_PIECES
    short, over = rent(ann, crew, full), rent(bo, crew, lenses("G"))
    take_back(ann, short, [])
    take_back(bo, over, full)
    assert take_back_late(ann, short, full) == ("transfer_open", None)
    assert take_back_late(ann, short, full, besides_transfers=True) is None

    with ThreadPoolExecutor(2) as pool:
        answers = set(pool.map(lambda copy: take_back_late(bo, over, lenses("G"), copy), range(2)))
    assert answers == {None, ("already_returned", "lines[0]")}, answers
    repeats_last = lenses("H")[1:] + lenses("G")[:1]
    assert take_back_late(bo, over, repeats_last) == ("already_returned", "lines[999]")


def correct(booking, sheet, remove=(), add=(), copy=0):
    """Returns the refusal's code, or None if the sheet was corrected."""
    body = {"sheet": sheet, "reason": "r" * 1000, "remove": remove, "add": add}
    reply = call(ADMIN, f"/bookings/{booking['id']}/corrections", body, copy, expected=(200, 409))
    return reply.get("code")


def statuses(path, booking):
    return Counter(row["status"] for row in every(ADMIN, f"/{path}?booking_id={booking['id']}"))


def correct_largest_sheets(ann, bo):
    """A full kit's serial numbers were all mistyped, and another's batteries all miscounted."""
    crew = add_party("crew")
    short, over = rent(ann, crew, lenses("I")), rent(bo, crew, batteries(1))
    take_back(ann, short, [])
    take_back(bo, over, lenses("J"))
    assert correct(short, "handover", lenses("I"), lenses("J")) is None
    assert statuses("shortages", short) == {"voided": MAX_PIECES, "swapped": MAX_PIECES}
    assert correct(over, "return", lenses("J"), lenses("K")) is None
    assert statuses("shortages", short) == {"voided": MAX_PIECES, "lost": MAX_PIECES}
    assert len(every(crew, f"/bookings/{short['id']}/corrections")[0]["add"]) == MAX_PIECES

    crew, full = add_party("crew"), batteries(1) * MAX_PIECES
    short, over = rent(ann, crew, full), rent(bo, crew, lenses("L")[:1])
    take_back(ann, short, [])
    take_back(bo, over, [])
    assert correct(over, "return", add=full) is None
    assert statuses("shortages", short) == {"swapped": MAX_PIECES}
    assert correct(over, "return", remove=full) is None
    assert correct(short, "return", add=full) is None
    assert statuses("shortages", short) == {"voided": MAX_PIECES}


def correct_largest_release(ann, bo):
    """Support releases a full kit of batteries, which another's return then turns out to lack."""
    crew, full = add_party("crew"), batteries(MAX_PIECES)
    short, over = rent(ann, crew, full), rent(bo, crew, lenses("M")[:1])
    take_back(ann, short, full)
    take_back(bo, over, full)
    for surplus in every(bo, f"/surpluses?booking_id={over['id']}"):
        call(ADMIN, f"/surpluses/{surplus['id']}/release", {})
    assert correct(short, "return", remove=full) is None
    assert statuses("shortages", short) == {"swapped": MAX_PIECES}
    assert statuses("surpluses", over) == {"owed": MAX_PIECES}


def race_corrections(ann, bo):
    """Both servers are asked to remove the same spare batteries, in each of ten shoots."""
    for _ in range(10):
        crew = add_party("crew")
        short, over = rent(ann, crew, batteries(2)), rent(bo, crew, batteries(1))
        take_back(ann, short, [])
        take_back(bo, over, batteries(3))
        with ThreadPoolExecutor(2) as pool:
            answers = set(pool.map(partial(correct, over, "return", batteries(2), []), range(2)))
        assert answers == {None, "not_on_sheet"}, answers
        assert statuses("shortages", short) == {"lost": 2}


def owe(giver, taker, count):
    """A new crew returns the taker's batteries in the giver's bag. Returns the transfers' ids."""
    crew = add_party("crew")
    short, over = rent(taker, crew, batteries(count)), rent(giver, crew, batteries(1))
    take_back(taker, short, [])
    take_back(giver, over, batteries(1))
    take_back_late(giver, over, batteries(count))
    return [shortage["id"] for shortage in every(crew, "/shortages")]


def offset(id, copy=0):
    """Returns the id that it was set against, or the refusal's code."""
    reply = call(ADMIN, f"/transfers/{id}/offset", {}, copy, expected=(200, 409))
    return reply.get("against_id") or reply["code"]


def race_largest_offsets():
    """Two lenders owe each other a full kit, and the two servers are asked to offset its first
    hundred pieces, from opposite ends."""
    ann, bo = add_party("lender"), add_party("lender")
    ours, theirs = owe(bo, ann, MAX_PIECES), owe(ann, bo, MAX_PIECES)
    with ThreadPoolExecutor(2) as pool:
        for one, other in zip(ours[:100], theirs):
            answers = list(pool.map(offset, [one, other], range(2)))
            assert answers in ([other, "settled"], ["settled", one]), (one, other, answers)
    for lender in [ann, bo]:
        assert [transfer["id"] for transfer in every(lender, "/transfers")] == ours[100:] + theirs[100:]
        assert len(every(lender, "/surpluses?status=delivered")) == 100


def wait_until_up(copy):
    for _ in range(300):
        try:
            return call(ADMIN, "/accounts", copy=copy)
        except OSError:
            time.sleep(0.1)
    raise SystemExit("the server didn't start")


@contextmanager
def two_servers():
    with open("servers.log", "w") as log:
        servers = [
            subprocess.Popen(
                [os.environ["PROGRAM"]],
                env={**os.environ, "PORT": str(port), "ADMIN_TOKEN": ADMIN},
                stdout=log,
                stderr=log,
            )
            for port in PORTS
        ]
    try:
        for copy in range(2):
            wait_until_up(copy)
        call(ADMIN, "/models", {"name": "Battery", "tracking": "count"})
        call(ADMIN, "/models", {"name": "Lens", "tracking": "serial"})
        yield
    finally:
        for server in servers:
            server.terminate()
        for server in servers:
            server.wait()


if __name__ == "__main__":
    with two_servers():
        lenders = [add_party("lender") for _ in range(3)]
        race_returns(lenders)
        swap_largest_kits(*lenders[:2])
        hand_over_largest_kit_late(*lenders[:2])
        release_largest_kit(*lenders[:2])
        refuse_largest_late_returns(*lenders[:2])
        correct_largest_sheets(*lenders[:2])
        correct_largest_release(*lenders[:2])
        race_corrections(*lenders[:2])
        race_largest_offsets()
