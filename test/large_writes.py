"""The largest sheets and corrections, which are sent to both idle and busy servers."""
from concurrent.futures import ThreadPoolExecutor

from servers import (
    ADMIN, MAX_PIECES, add_party, batteries, call, correct, every, lenses, rent, statuses,
    take_back, take_back_late,
)


def hand_over_largest_kit_late(ann, bo):
    """A full kit is in another lender's return before its own handover is recorded, first as a
    surplus and then having gone out with their kit."""
    crew = add_party("crew")
    for lent, kit in [(batteries(1), lenses("D")), (lenses("E"), lenses("E"))]:
        take_back(bo, rent(bo, crew, lent), kit)
        late = rent(ann, crew, kit)
        take_back(ann, late, [])
        shortages = every(ann, f"/shortages?booking_id={late['id']}")
        assert [shortage["status"] for shortage in shortages] == ["swapped"] * MAX_PIECES


def refuse_largest_late_returns(ann, bo):
    """A full late return meets a full kit's transfers, and another is sent to both servers."""
    crew = add_party("crew")
    full = batteries(1) * MAX_PIECES
    short, over = rent(ann, crew, full), rent(bo, crew, lenses("G"))
    take_back(ann, short, [])
    take_back(bo, over, full)
    assert take_back_late(ann, short, full) == ("transfer_open", None)
    assert take_back_late(ann, short, full, besides_transfers=True) is None

    with ThreadPoolExecutor(2) as pool:
        answers = set(pool.map(lambda copy: take_back_late(bo, over, lenses("G"), copy), range(2)))
    assert answers == {None, ("already_returned", "lines[0]")}, answers
    repeats_last = lenses("H")[1:] + lenses("G")[:1]
    assert take_back_late(bo, over, repeats_last) == ("already_returned", "lines[999]")


def correct_largest_sheets(ann, bo):
    """A full kit's serial numbers were all mistyped, and another's batteries all miscounted."""
    crew = add_party("crew")
    short, over = rent(ann, crew, lenses("I")), rent(bo, crew, batteries(1))
    take_back(ann, short, [])
    take_back(bo, over, lenses("J"))
    assert correct(short, "handover", lenses("I"), lenses("J")) is None
    assert statuses("shortages", short) == {"voided": MAX_PIECES, "swapped": MAX_PIECES}
    assert correct(over, "return", lenses("J"), lenses("K")) is None
    assert statuses("shortages", short) == {"voided": MAX_PIECES, "lost": MAX_PIECES}
    assert len(every(crew, f"/bookings/{short['id']}/corrections")[0]["add"]) == MAX_PIECES

    crew, full = add_party("crew"), batteries(1) * MAX_PIECES
    short, over = rent(ann, crew, full), rent(bo, crew, lenses("L")[:1])
    take_back(ann, short, [])
    take_back(bo, over, [])
    assert correct(over, "return", add=full) is None
    assert statuses("shortages", short) == {"swapped": MAX_PIECES}
    assert correct(over, "return", remove=full) is None
    assert correct(short, "return", add=full) is None
    assert statuses("shortages", short) == {"voided": MAX_PIECES}


def correct_largest_release(ann, bo):
    """Support releases a full kit of batteries, which another's return then turns out to lack."""
    crew, full = add_party("crew"), batteries(MAX_PIECES)
    short, over = rent(ann, crew, full), rent(bo, crew, lenses("M")[:1])
    take_back(ann, short, full)
    take_back(bo, over, full)
    for surplus in every(bo, f"/surpluses?booking_id={over['id']}"):
        call(ADMIN, f"/surpluses/{surplus['id']}/release", {})
    assert correct(short, "return", remove=full) is None
    assert statuses("shortages", short) == {"swapped": MAX_PIECES}
    assert statuses("surpluses", over) == {"owed": MAX_PIECES}
