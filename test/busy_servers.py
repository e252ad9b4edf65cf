#!/usr/bin/env python3
"""Sends the largest correction while unrelated lenders go on recording sheets, on both servers."""
import itertools
import threading
from concurrent.futures import ThreadPoolExecutor
from contextlib import contextmanager

from real_servers import (
    MAX_PIECES, add_party, batteries, correct, lenses, rent, statuses, take_back, two_servers,
)


def record_shoots(stop):
    """Two lenders record a sheet a second, for new crews, who swap a lens and a battery."""
    cy, di = add_party("lender"), add_party("lender")
    for shoot in itertools.count():
        crew, lens = add_party("crew"), [{"model_id": 2, "serial": f"BUSY{shoot}"}]
        short = rent(cy, crew, batteries(4) + lens)
        stop.wait(1)
        over = rent(di, crew, batteries(4))
        stop.wait(1)
        take_back(cy, short, batteries(3), copy=shoot % 2)
        stop.wait(1)
        take_back(di, over, batteries(5) + lens, copy=shoot % 2)
        assert statuses("shortages", short) == {"swapped": 2}
        if stop.wait(1):
            return


@contextmanager
def others_at_work():
    """Fails at the end if any of the others' requests was refused."""
    stop = threading.Event()
    with ThreadPoolExecutor(1) as pool:
        work = pool.submit(record_shoots, stop)
        try:
            yield
        finally:
            stop.set()
        work.result()


def replace_every_serial_number():
    """Ann's handover has the wrong numbers for a full kit that she has lent five times before."""
    ann, bo, crew = add_party("lender"), add_party("lender"), add_party("crew")
    real, wrong = lenses("R"), lenses("W")
    for _ in range(5):
        take_back(ann, rent(ann, add_party("crew"), real), real)
    short, over = rent(ann, crew, wrong), rent(bo, crew, batteries(1))
    take_back(ann, short, [])
    take_back(bo, over, real)

    with others_at_work():
        assert correct(short, "handover", wrong, real) is None
    assert statuses("shortages", short) == {"voided": MAX_PIECES, "swapped": MAX_PIECES}


with two_servers():
    replace_every_serial_number()
