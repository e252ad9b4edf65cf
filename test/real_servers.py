#!/usr/bin/env python3
"""Runs two copies of the server on one database, with racing returns and the largest sheets."""
from concurrent.futures import ThreadPoolExecutor
from functools import partial

from large_writes import (
    correct_largest_release, correct_largest_sheets, hand_over_largest_kit_late,
    refuse_largest_late_returns,
)
from servers import (
    ADMIN, MAX_PIECES, add_party, batteries, book, call, correct, every, lenses, offset, rent,
    statuses, take_back, take_back_late, two_servers,
)


def race_returns(lenders):
    """In each of ten shoots, two kits are two batteries short, and the third has three too many."""
    crews = [add_party("crew") for _ in range(10)]
    returns = [
        (lender, rent(lender, crew, batteries(4)), batteries(count), at % 2)
        for crew in crews
        for at, (lender, count) in enumerate(zip(lenders, [2, 7, 2]))
    ]
    with ThreadPoolExecutor(12) as pool:
        list(pool.map(lambda arguments: take_back(*arguments), returns))
    for crew in crews:
        statuses = sorted(shortage["status"] for shortage in every(crew, "/shortages"))
        assert statuses == ["lost", "swapped", "swapped", "swapped"], statuses


def swap_largest_kits(ann, bo):
    """Two full kits come back in each other's bags, first with serial numbers and then counted."""
    crew = add_party("crew")
    before = len(every(ADMIN, "/transfers"))
    for ours, theirs in [(lenses("A"), lenses("B")), (batteries(MAX_PIECES), lenses("C"))]:
        first, second = rent(ann, crew, ours), rent(bo, crew, theirs)
        book(crew, first["kit_id"], "2999-01-01T00:00:00Z", "2999-01-03T00:00:00Z")
        take_back(ann, first, theirs)
        take_back(bo, second, [])
        call(bo, f"/bookings/{second['id']}/late-returns", {"lines": ours}, copy=1)
    assert len(every(ADMIN, "/transfers")) == before + 4 * MAX_PIECES
    assert len(every(ADMIN, f"/support/unresolved-pieces?kit_id={first['kit_id']}")) == MAX_PIECES
    incomplete = every(ADMIN, "/support/incomplete-bookings")
    assert [len(booking["shortage_ids"]) for booking in incomplete] == [MAX_PIECES] * 2


def release_largest_kit(ann, bo):
    """Support releases a full kit from another lender's return, before its own kit is booked."""
    crew = add_party("crew")
    over = rent(bo, crew, batteries(1))
    take_back(bo, over, lenses("F"))
    for surplus in every(bo, f"/surpluses?booking_id={over['id']}"):
        call(ADMIN, f"/surpluses/{surplus['id']}/release", {})
    late = rent(ann, crew, lenses("F"))
    take_back(ann, late, [])
    shortages = every(ann, f"/shortages?booking_id={late['id']}")
    assert [shortage["status"] for shortage in shortages] == ["swapped"] * MAX_PIECES


def race_corrections(ann, bo):
    """Both servers are asked to remove the same spare batteries, in each of ten shoots."""
    for _ in range(10):
        crew = add_party("crew")
        short, over = rent(ann, crew, batteries(2)), rent(bo, crew, batteries(1))
        take_back(ann, short, [])
        take_back(bo, over, batteries(3))
        with ThreadPoolExecutor(2) as pool:
            answers = set(pool.map(partial(correct, over, "return", batteries(2), []), range(2)))
        assert answers == {None, "not_on_sheet"}, answers
        assert statuses("shortages", short) == {"lost": 2}


def owe(giver, taker, count):
    """A new crew returns the taker's batteries in the giver's bag. Returns the transfers' ids."""
    crew = add_party("crew")
    short, over = rent(taker, crew, batteries(count)), rent(giver, crew, batteries(1))
    take_back(taker, short, [])
    take_back(giver, over, batteries(1))
    take_back_late(giver, over, batteries(count))
    return [shortage["id"] for shortage in every(crew, "/shortages")]


def race_largest_offsets():
    """Two lenders owe each other a full kit, and the two servers are asked to offset its first
    hundred pieces, from opposite ends."""
    ann, bo = add_party("lender"), add_party("lender")
    ours, theirs = owe(bo, ann, MAX_PIECES), owe(ann, bo, MAX_PIECES)
    with ThreadPoolExecutor(2) as pool:
        for one, other in zip(ours[:100], theirs):
            answers = list(pool.map(offset, [one, other], range(2)))
            assert answers in ([other, "settled"], ["settled", one]), (one, other, answers)
    for lender in [ann, bo]:
        assert [transfer["id"] for transfer in every(lender, "/transfers")] == ours[100:] + theirs[100:]
        assert len(every(lender, "/surpluses?status=delivered")) == 100


with two_servers():
    lenders = [add_party("lender") for _ in range(3)]
    race_returns(lenders)
    swap_largest_kits(*lenders[:2])
    hand_over_largest_kit_late(*lenders[:2])
    release_largest_kit(*lenders[:2])
    refuse_largest_late_returns(*lenders[:2])
    correct_largest_sheets(*lenders[:2])
    correct_largest_release(*lenders[:2])
    race_corrections(*lenders[:2])
    race_largest_offsets()
