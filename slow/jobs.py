"""What the slow scripts share: timing a conversion, and checking a sample of its values."""
import bisect, itertools, os, pathlib, random, subprocess, sys, time
from typing import NamedTuple

sys.path.append(str(pathlib.Path(__file__).resolve().parent.parent / "test"))
from conversions import PROGRAM, axes

rng = random.Random(1)


class Run(NamedTuple):
    seconds: float
    peak_mib: float
    report: str


def position(shape, layout, point):
    """How many values come before this one in a file."""
    before, inside, section = 0, 0, 1
    for name, chunk in layout.items():
        chunk = chunk or shape[name]
        start = point[name] // chunk * chunk
        extent = min(chunk, shape[name] - start)
        before = before * shape[name] + start * section
        inside = inside * extent + point[name] - start
        section *= extent
    return before + inside


def read_value(path, at, size):
    with open(path, "rb", buffering=0) as file:
        return os.pread(file.fileno(), size, at * size)


class Job(NamedTuple):
    """Converts the file `in` to `out`. With `lengths`, it reads a series that's split along time, from
    steps/0, steps/1 and so on."""
    shape: str
    value_size: int
    old: str
    new: str
    lengths: tuple = ()

    def run(self, memory, *options, program=PROGRAM, wrapper=()):
        split = ["--split", "time=" + "+".join(map(str, self.lengths))] if self.lengths else []
        command = [*wrapper, program, "run", "steps/#" if split else "in", "out", *split, "--shape", self.shape,
                   "--value-size", str(self.value_size), "--from", self.old, "--to", self.new, "--memory", memory,
                   *options]
        os.sync()
        start = time.monotonic()
        with subprocess.Popen(command, stdout=subprocess.PIPE, text=True) as child:
            report = child.stdout.read()
            _, child.returncode, usage = os.wait4(child.pid, 0)
        assert child.returncode == 0, (self.shape, memory, child.returncode)
        return Run(time.monotonic() - start, usage.ru_maxrss / 1024, report)

    def random_points(self, count=4000):
        """A quarter of their coordinates are at an edge."""
        return [{name: rng.choice([0, length - 1] + 6 * [rng.randrange(length)])
                 for name, length in axes(self.shape).items()} for _ in range(count)]

    def check_values(self, points):
        """Compares the output with the input at these points."""
        shape, old, new = axes(self.shape), axes(self.old), axes(self.new)
        ends = itertools.accumulate(itertools.cycle(self.lengths or [shape["time"]]))
        bounds = [0, *itertools.takewhile(lambda end: end < shape["time"], ends), shape["time"]]
        for point in points:
            file = bisect.bisect(bounds, point["time"]) - 1
            start, end = bounds[file:file + 2]
            at = position({**shape, "time": end - start}, old, {**point, "time": point["time"] - start})
            expected = read_value(f"steps/{file}" if self.lengths else "in", at, self.value_size)
            assert read_value("out", position(shape, new, point), self.value_size) == expected, point
