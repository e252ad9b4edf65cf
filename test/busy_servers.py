#!/usr/bin/env python3
"""Sends the largest sheets and corrections while unrelated lenders go on recording theirs."""
import itertools
import threading
import uuid
from concurrent.futures import ThreadPoolExecutor
from contextlib import contextmanager

from large_writes import (
    correct_largest_release, correct_largest_sheets, hand_over_largest_kit_late,
    refuse_largest_late_returns,
)
from servers import (
    MAX_PIECES, add_party, batteries, correct, lenses, rent, statuses, take_back, two_servers,
)


def record_shoots(stop, pause):
    """Two lenders record a sheet after each pause, for new crews, who swap a lens and a battery."""
    cy, di = add_party("lender"), add_party("lender")
    for shoot in itertools.count():
        crew, lens = add_party("crew"), [{"model_id": 2, "serial": uuid.uuid4().hex}]
        short = rent(cy, crew, batteries(4) + lens)
        stop.wait(pause)
        over = rent(di, crew, batteries(4))
        stop.wait(pause)
        take_back(cy, short, batteries(3), copy=shoot % 2)
        stop.wait(pause)
        take_back(di, over, batteries(5) + lens, copy=shoot % 2)
        assert statuses("shortages", short) == {"swapped": 2}
        if stop.wait(pause):
            return


@contextmanager
def others_at_work(pause):
    """Fails at the end if any of the others' requests was refused."""
    stop = threading.Event()
    with ThreadPoolExecutor(1) as pool:
        work = pool.submit(record_shoots, stop, pause)
        try:
            yield
        finally:
            stop.set()
        work.result()


def replace_every_serial_number():
    """Ann's handover has the wrong numbers for a full kit that she has lent five times before."""
    ann, bo, crew = add_party("lender"), add_party("lender"), add_party("crew")
    real, wrong = lenses("R"), lenses("W")
    for _ in range(5):
        take_back(ann, rent(ann, add_party("crew"), real), real)
    short, over = rent(ann, crew, wrong), rent(bo, crew, batteries(1))
    take_back(ann, short, [])
    take_back(bo, over, real)

    with others_at_work(pause=1):
        assert correct(short, "handover", wrong, real) is None
    assert statuses("shortages", short) == {"voided": MAX_PIECES, "swapped": MAX_PIECES}


def send_every_large_write():
    """Each is accepted at its first try, though it comes right after another."""
    ann, bo = add_party("lender"), add_party("lender")
    with others_at_work(pause=0.2):
        correct_largest_sheets(ann, bo)
        hand_over_largest_kit_late(ann, bo)
        refuse_largest_late_returns(ann, bo)
        correct_largest_release(ann, bo)


with two_servers():
    send_every_large_write()
    replace_every_serial_number()
