#!/usr/bin/env python3
"""Compares every byte of the built program's output with a model's, on one thread and on several,
and its checksum with zlib's."""
import os, pathlib
from conversions import SHARED, THREE_PASSES, Conversion

by_hand = Conversion("time=3,x=5", 2, "time,x", "x=2,time=2", "1K", "32K", 1)
assert by_hand.stored(b"a1a2a3a4a5b1b2b3b4b5c1c2c3c4c5", by_hand.new) == b"a1b1a2b2c1c2a3b3a4b4c3c4a5b5c5"

for conversion in [*SHARED, THREE_PASSES]:
    values = conversion.random_values()
    pathlib.Path("in").write_bytes(conversion.stored(values, conversion.old))
    expected = conversion.stored(values, conversion.new)
    for cores in [1, 2, 4]:
        result = conversion.run(cores)
        assert result.returncode == 0, (conversion, result)
        assert result.stdout.count("Pass ") == conversion.passes, (conversion, result.stdout)
        assert pathlib.Path("out").read_bytes() == expected, (conversion, cores)
        os.remove("out")
        conversion.check_checksum(cores, result.stdout, expected)
