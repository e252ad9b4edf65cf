#!/usr/bin/env python3
"""One lender's million spare batteries don't stop another's return. It takes two minutes:

    stet build
    DATA=$(mktemp -d) PROGRAM=tmp/main PORT=8080 kit/bin/with-database slow/many_spares.py
"""
import os
import subprocess
import sys
from pathlib import Path

sys.path.insert(0, str(Path(__file__).resolve().parent.parent / "test"))
from servers import add_party, batteries, correct, every, rent, statuses, take_back, two_servers

with two_servers():
    ann, bo, crew = add_party("lender"), add_party("lender"), add_party("crew")
    short, over = rent(ann, crew, batteries(2)), rent(bo, crew, batteries(1))
    take_back(bo, over, batteries(1))

    # This is what a thousand late returns would add.
    spares = f"""insert into surplus (booking_id, model_id)
        select {over['id']}, 1 from generate_series(1, 1000000)"""
    subprocess.run(["psql", os.environ["DATABASE_URL"], "-qc", spares], check=True)

    take_back(ann, short, [])
    assert [shortage["status"] for shortage in every(ann, "/shortages")] == ["swapped"] * 2

    # Nor do they stop a correction, once they're released.
    release = "update surplus set state = 'released' where state = 'unclaimed'"
    subprocess.run(["psql", os.environ["DATABASE_URL"], "-qc", release], check=True)

    assert correct(short, "handover", add=batteries(998)) is None
    assert statuses("shortages", short) == {"swapped": 1000}
