#!/usr/bin/env python3
"""Keeps the most requests that each quote all of the longest entry, and closes the most rulings at
once. Making them all takes minutes. Run it as freed.py says."""
import pathlib
import sys

sys.dont_write_bytecode = True
sys.path.insert(0, str(pathlib.Path(__file__).resolve().parent.parent / "test"))
from client import running_server
from rulings import check_kept, check_many_rewordings

with running_server():
    check_kept("whole lines", 4_000, is_faulty=False, named=200)
    check_kept("garbled", 4_000, is_faulty=True, named=198)
    check_many_rewordings()
