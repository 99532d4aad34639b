#!/usr/bin/env python3
"""Checks the crystal ball as odds.py does, over five-day terms.

It plays seeds 0 to 39, unless it's given a first and a last.
"""
import odds

odds.check([0, 39], length=5)
