"""Starts two copies of the server on one database, and calls them. The scripts share this."""
import json
import os
import subprocess
import time
import urllib.error
import urllib.request
import uuid
from collections import Counter
from contextlib import contextmanager

ADMIN = "a-token-for-this-script-only"
PORTS = [int(os.environ["PORT"]) + copy for copy in range(2)]
MAX_PIECES = 1000


def call(token, path, body=None, copy=0, expected=(200, 201, 204)):
    request = urllib.request.Request(
        f"http://127.0.0.1:{PORTS[copy]}{path}",
        data=None if body is None else json.dumps(body).encode(),
        headers={
            "authorization": f"Bearer {token}",
            "content-type": "application/json",
            "idempotency-key": str(uuid.uuid4()),
        },
    )
    began = time.monotonic()
    try:
        reply = urllib.request.urlopen(request, timeout=60)
    except urllib.error.HTTPError as refusal:
        reply = refusal
    text = reply.read()
    if time.monotonic() - began > 1:
        print(f"{path} took {time.monotonic() - began:.1f} s")
    assert reply.status in expected, (path, reply.status, text)
    return json.loads(text) if text else None


def every(token, path):
    page = call(token, path)
    items = page["items"]
    while page.get("next"):
        page = call(token, f"{path}{'&' if '?' in path else '?'}after={page['next']}")
        items += page["items"]
    return items


def add_party(role):
    return call(ADMIN, "/accounts", {"name": role, "role": role})["token"]


def book(crew, kit_id, starts_at="2020-01-01T00:00:00Z", ends_at="2020-01-03T00:00:00Z"):
    return call(crew, "/bookings", {"kit_id": kit_id, "starts_at": starts_at, "ends_at": ends_at})


def rent(lender, crew, lines):
    booking = book(crew, call(lender, "/kits", {"name": "Kit"})["id"])
    return call(lender, f"/bookings/{booking['id']}/handover", {"lines": lines})


def take_back(lender, booking, lines, copy=0):
    call(lender, f"/bookings/{booking['id']}/return", {"lines": lines}, copy)


def take_back_late(lender, booking, lines, copy=0, **options):
    """Returns the refusal's code and field, or None if the sheet was recorded."""
    path = f"/bookings/{booking['id']}/late-returns"
    reply = call(lender, path, {"lines": lines, **options}, copy, expected=(200, 409))
    return (reply.get("code"), reply.get("field")) if "error" in reply else None


def correct(booking, sheet, remove=(), add=(), copy=0):
    """Returns the refusal's code, or None if the sheet was corrected."""
    body = {"sheet": sheet, "reason": "r" * 1000, "remove": remove, "add": add}
    reply = call(ADMIN, f"/bookings/{booking['id']}/corrections", body, copy, expected=(200, 409))
    return reply.get("code")


def offset(id, copy=0):
    """Returns the id that it was set against, or the refusal's code."""
    reply = call(ADMIN, f"/transfers/{id}/offset", {}, copy, expected=(200, 409))
    return reply.get("against_id") or reply["code"]


def statuses(path, booking):
    return Counter(row["status"] for row in every(ADMIN, f"/{path}?booking_id={booking['id']}"))


def batteries(count):
    return [{"model_id": 1, "count": count}]


def lenses(prefix):
    return [{"model_id": 2, "serial": f"{prefix}{n:063}"} for n in range(MAX_PIECES)]


def wait_until_up(copy):
    for _ in range(300):
        try:
            return call(ADMIN, "/accounts", copy=copy)
        except OSError:
            time.sleep(0.1)
    raise SystemExit("the server didn't start")


@contextmanager
def two_servers():
    with open("servers.log", "w") as log:
        servers = [
            subprocess.Popen(
                [os.environ["PROGRAM"]],
                env={**os.environ, "PORT": str(port), "ADMIN_TOKEN": ADMIN},
                stdout=log,
                stderr=log,
            )
            for port in PORTS
        ]
    try:
        for copy in range(2):
            wait_until_up(copy)
        call(ADMIN, "/models", {"name": "Battery", "tracking": "count"})
        call(ADMIN, "/models", {"name": "Lens", "tracking": "serial"})
        yield
    finally:
        for server in servers:
            server.terminate()
        for server in servers:
            server.wait()
