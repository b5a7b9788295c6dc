"""Helpers for the scripts here, which give real profiles to the built program, $PROGRAM."""
import cProfile
import marshal
import os
import subprocess


def run(*arguments):
    return subprocess.run([os.environ["PROGRAM"], *arguments], capture_output=True, text=True, timeout=100)


def report(before, after, *options):
    result = run(".", before, after, *options)
    assert (result.returncode, result.stderr) == (0, ""), result
    return result.stdout


def record(name, source, file="job.py", profiler=cProfile.Profile):
    """Profiles source's main. Time only passes when it adds milliseconds to clock[0], so runs repeat exactly."""
    clock = [0]
    scope = {"clock": clock}
    exec(compile(source, file, "exec"), scope)
    profile = profiler(lambda: clock[0] / 1000)
    profile.runcall(scope["main"])
    profile.dump_stats(name)


def save(name, stats):
    with open(name, "wb") as file:
        marshal.dump(stats, file)


def expect_in(output, *parts):
    """Expects these parts in this order, however the output spaces its columns."""
    rest = " ".join(output.split())
    for part in parts:
        assert part in rest, f"expected {part!r} in:\n{output}"
        rest = rest.split(part, 1)[1]
