#!/usr/bin/env python3
"""Runs slow/'s checks of the crystal ball on fewer days, to catch odds that go badly wrong."""
import pathlib
import sys

sys.path.insert(0, str(pathlib.Path(__file__).resolve().parent.parent / "slow"))
import odds

# Over 60 days, chance alone makes a difference of about 6 points.
odds.check([0, 59], length=1, limit=15)
odds.check([0, 11], length=5, limit=15)
