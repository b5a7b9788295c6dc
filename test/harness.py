"""Helpers for the scripts here, which give real profiles to the built program, $PROGRAM."""
import cProfile
import marshal
import os
import subprocess


def run(*arguments):
    return subprocess.run([os.environ["PROGRAM"], *arguments], capture_output=True, text=True, timeout=100)


def report(before, after, *options):
    result = run(".", before, after, *options)
    assert (result.returncode, result.stderr) == (0, ""), result
    return result.stdout


def record(name, source, file="job.py", profiler=cProfile.Profile, library=""):
    """Profiles source's main, which can use all that library defines in lib.py.

    Time only passes when the code adds milliseconds to clock[0], so runs repeat exactly.
    """
    clock = [0]
    scope = {"clock": clock}
    exec(compile(library, "lib.py", "exec"), scope)
    exec(compile(source, file, "exec"), scope)
    profile = profiler(lambda: clock[0] / 1000)
    profile.runcall(scope["main"])
    profile.dump_stats(name)


def save(name, stats):
    with open(name, "wb") as file:
        marshal.dump(stats, file)


def expect_in(output, *parts):
    """Expects these parts in this order, however the output spaces its columns."""
    rest = " ".join(output.split())
    for part in parts:
        assert part in rest, f"expected {part!r} in:\n{output}"
        rest = rest.split(part, 1)[1]


COUNT = 100_000


def named(n):
    return ("job.py", n + 1, f"f{n}")


def chain(key, last_ms, is_ring=False, other_ms=1):
    """Each function spends other_ms and calls the next, apart from the last."""
    stats = {}
    for n in range(COUNT):
        own = (last_ms if n == COUNT - 1 else other_ms) / 1000
        cumulative = ((COUNT - 1 - n) * other_ms + last_ms) / 1000
        callers = {key(n - 1): (1, 1, own, cumulative)} if n else {}
        if is_ring and n == 0:
            callers = {key(COUNT - 1): (1, 0, 0.0, 0.0)}
        stats[key(n)] = (1, 2 if is_ring and n == 0 else 1, own, cumulative, callers)
    return stats
