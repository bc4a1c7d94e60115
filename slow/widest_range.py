#!/usr/bin/env python3
"""Confirms the best trains from --cut 8-200. Run it as `PROGRAM=tmp/main slow/widest_range.py`."""
import pathlib
import sys

sys.path.insert(0, str(pathlib.Path(__file__).resolve().parent.parent / "test"))
from support.brute_force import check_cut_range

check_cut_range("87.9691", "365.25636", False, 8, 200, 4)
