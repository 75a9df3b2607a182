"""What the scripts share: conversions that several cores take part in, and a model of the format."""
import itertools, os, pathlib, random, re, shutil, subprocess, sys, zlib
from typing import NamedTuple

PROGRAM = os.environ["PROGRAM"]
HEADER, TRAILER = b"a header of 23 letters.", b"the end"


def skip_without_strace():
    if not shutil.which("strace") or subprocess.run(["strace", "true"], capture_output=True).returncode != 0:
        pathlib.Path(os.environ["SKIP_FILE"]).write_text("strace is missing, or isn't allowed to trace")
        sys.exit()


def figure(report, label):
    return int(re.search(rf"^{label}: ([\d,]+) ", report, re.M)[1].replace(",", ""))


def checksum_line(contents):
    return f"CRC-32: {zlib.crc32(contents):08x}\n"


def axes(text):
    return {name: int(length or 0) for name, _, length in (axis.partition("=") for axis in text.split(","))}


class Conversion(NamedTuple):
    shape: str
    value_size: int
    old: str
    new: str
    memory: str
    request_cost: str
    passes: int

    def run(self, cores, wrapper=(), split=None, checksum=False):
        """Converts the file `in` to `out`, or with a split, the files that `write_series` made."""
        series = ["--split", split, "--header", str(len(HEADER)), "--trailer", str(len(TRAILER))] if split else []
        command = [*wrapper, PROGRAM, "run", "in#" if split else "in", "out", *series, "--shape", self.shape,
                   "--value-size", str(self.value_size), "--from", self.old, "--to", self.new,
                   "--memory", self.memory, "--request-cost", self.request_cost, *(["--checksum"] if checksum else [])]
        return subprocess.run(command, capture_output=True, text=True, env={**os.environ, "STET_CORES": str(cores)})

    def check_output(self, core_counts, split=None):
        """Writes the input, and compares every byte of each run's output with the model's. With
        --checksum, a run has to write the same file, and add zlib's checksum to the same report."""
        values = self.random_values()
        if split:
            self.write_series(values, split)
        else:
            pathlib.Path("in").write_bytes(self.stored(values, self.old))
        expected = self.stored(values, self.new)

        def checked_report(cores, checksum):
            result = self.run(cores, split=split, checksum=checksum)
            assert result.returncode == 0, (self, result)
            assert pathlib.Path("out").read_bytes() == expected, (self, cores, checksum)
            os.remove("out")
            return result.stdout

        for cores in core_counts:
            report = checked_report(cores, checksum=False)
            assert report.count("Pass ") == self.passes, (self, report)
            assert checked_report(cores, checksum=True) == report + checksum_line(expected), (self, cores)

    def array_bytes(self):
        size = self.value_size
        for length in axes(self.shape).values():
            size *= length
        return size

    def random_values(self):
        """A plain array, with its axes in the order of `shape`."""
        return random.Random(1).randbytes(self.array_bytes())

    def stored(self, values, layout, part={}):
        """The file that holds these values in a layout, made a row of a chunk at a time. `part` gives
        the slice of any axis that the file hasn't all of."""
        shape, size = axes(self.shape), self.value_size
        steps, step = {}, size
        for name in reversed(shape):
            steps[name], step = step, step * shape[name]

        # For each axis, the ranges of offsets in `values` that its chunks cover.
        cuts = []
        for name, chunk in axes(layout).items():
            offsets, chunk = range(0, shape[name] * steps[name], steps[name]), chunk or shape[name]
            offsets = offsets[part.get(name, slice(None))]
            cuts.append([offsets[at:at + chunk] for at in range(0, len(offsets), chunk)])

        file = bytearray()
        for *outer, row in itertools.product(*cuts):
            for start in map(sum, itertools.product(*outer)):
                copied = bytearray(len(row) * size)
                for byte in range(size):
                    copied[byte::size] = values[start + byte + row.start:start + byte + row.stop:row.step]
                file += copied
        return file

    def write_series(self, values, split):
        """Writes in0, in1 and so on, and returns how many bytes of values each has."""
        name, _, lengths = split.partition("=")
        sizes, start = [], 0
        for length in itertools.cycle(map(int, lengths.split("+"))):
            if start >= axes(self.shape)[name]:
                return sizes
            file = self.stored(values, self.old, {name: slice(start, start + length)})
            pathlib.Path(f"in{len(sizes)}").write_bytes(HEADER + file + TRAILER)
            sizes.append(len(file))
            start += length


# Every length is prime, so each chunk that cuts an axis leaves a partial one, and no axis divides
# evenly among the cores. Each budget is enough for several cores, and far less than its array.
SHARED = [
    Conversion("t=251,y=131,x=173", 3, "t=1,y,x", "y=10,x=16,t=100", "4M", "32K", 1),
    Conversion("y=2003,x=2999", 3, "y,x", "x,y", "4M", "32K", 2),
    Conversion("t=307,y=101,x=107", 5, "y=3,x=2,t=300", "t=2,y=90,x=100", "3M", "32K", 2),
    Conversion("t=211,z=7,y=37,x=41", 7, "t=3,z=2,y,x", "x=3,z=4,y=2,t", "2100K", "32K", 2),
    Conversion("y=1021,x=1031", 12, "y=7,x=500", "x=9,y=400", "4M", "4K", 1),
    Conversion("y=4099,x=4111", 1, "y=1,x", "x=3,y", "4M", "32K", 2),
    Conversion("y=3001,x=3011", 2, "y=2,x=2000", "x=1,y", "5M", "32K", 2),
    Conversion("y=1499,x=1511", 8, "y,x", "x=100,y=700", "6M", "32K", 2),
]

# The first of its passes writes to the unfinished output too.
THREE_PASSES = Conversion("y=1021,x=1031", 3, "y,x", "x,y", "32K", "256K", 3)

# Some of SHARED as series, split on slow and fast axes, at lengths that the chunks don't divide.
SERIES = [
    (SHARED[0], "t=31+28"),
    (SHARED[1], "y=1"),
    (SHARED[2], "y=40+5"),
    (SHARED[3], "z=3"),
    (SHARED[4], "x=600+9"),
]

# Series that even blocks would read in tiny requests. Their blocks have a chunk, a file and several files.
FOLLOWED = [
    (Conversion("t=83,y=251,x=353", 3, "x,y,t=7", "t=1,y,x", "2200K", "32K", 1), "t=23"),
    (Conversion("t=251,y=131,x=173", 3, "y,x,t", "t=1,y,x", "4M", "32K", 1), "t=31+28+31+30+31+29"),
    (Conversion("t=6007,x=1009", 3, "x,t=3", "t=1,x", "16M", "32K", 1),
     "t=" + "+".join(str(20 + i * i % 11) for i in range(300))),
]
