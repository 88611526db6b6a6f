#!/usr/bin/env python3
"""Frees 199 requests at once, each from a proof that was ruined all through. Sending those proofs
takes over a minute. Run it under kit/bin/with-database, in an empty folder, with PROGRAM, PORT and
URL set as they are for a script in test/."""
import pathlib
import sys

sys.dont_write_bytecode = True
sys.path.insert(0, str(pathlib.Path(__file__).resolve().parent.parent / "test"))
from client import running_server
from disputes import check_freed

with running_server():
    check_freed(misprinted=200)
