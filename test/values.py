#!/usr/bin/env python3
"""Compares every byte of the built program's output with a model's, on one thread and on several,
and its checksum with zlib's."""
from conversions import SHARED, THREE_PASSES, Conversion

by_hand = Conversion("time=3,x=5", 2, "time,x", "x=2,time=2", "1K", "32K", 1)
assert by_hand.stored(b"a1a2a3a4a5b1b2b3b4b5c1c2c3c4c5", by_hand.new) == b"a1b1a2b2c1c2a3b3a4b4c3c4a5b5c5"

for conversion in [*SHARED, THREE_PASSES]:
    conversion.check_output([1, 2, 4])
