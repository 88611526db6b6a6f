#!/usr/bin/env python3
"""Sends the longest spoiled corrections, and the most rivals, to the built program."""
import sys

sys.dont_write_bytecode = True
from largest import check_freed, check_spoiled, running_server

with running_server():
    check_spoiled(10)
    check_freed(misprinted=0)
