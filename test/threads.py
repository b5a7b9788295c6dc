#!/usr/bin/env python3
"""From Python 3.12, cProfile puts all threads' calls on one stack, which tangles their cumulative times."""
import random
from collections import Counter

from harness import expect_in, report, save

# Python 3.13 recorded this. The run took 10 s, in which one thread fetched twice and another crunched.
MAIN, WORKER = ("job.py", 10, "main"), ("job.py", 15, "worker")
FETCH, CRUNCH = ("job.py", 5, "fetch"), ("job.py", 7, "crunch")
RECORDED = {
    MAIN: (1, 1, 0.0, 10.0, {}),
    WORKER: (1, 1, 0.0, 10.0, {MAIN: (1, 1, 0.0, 10.0)}),
    FETCH: (2, 2, 10.0, 20.0, {FETCH: (0, 0, 0.0, 0.0), WORKER: (1, 1, 0.0, 10.0)}),
    CRUNCH: (1, 1, 0.0, 0.0, {FETCH: (1, 1, 0.0, 0.0)}),
}
save("threads.prof", RECORDED)
expect_in(report("threads.prof", "threads.prof"), "10.000 s before 10.000 s after", "after: WARNING")


def on_one_stack(events):
    """Records (seconds, function, is_call) events as cProfile does: a return pops whatever is on top."""
    rows = {}  # Calls, primitive calls, own time and cumulative time, for a function or a caller and its callee.
    depths, stack = Counter(), []
    for now, function, is_call in events:
        if not is_call:
            _, start, waited = stack.pop()
            if stack:
                stack[-1][2] += now - start
        keys = [(function,)] + ([(stack[-1][0], function)] if stack else [])
        for key in keys:
            if is_call:
                depths[key] += 1
                rows.setdefault(key, [0, 0, 0.0, 0.0])
            elif key in rows:
                depths[key] -= 1
                is_primitive = depths[key] == 0
                parts = [1, is_primitive, now - start - waited, (now - start) * is_primitive]
                rows[key] = [old + part for old, part in zip(rows[key], parts)]
        if is_call:
            stack.append([function, now, 0])

    def entry(function):
        calls, primitive_calls, own, cumulative = rows[(function,)]
        callers = {key[0]: tuple(row) for key, row in rows.items() if key[1:] == (function,)}
        return (primitive_calls, calls, own, cumulative, callers)

    return {key[0]: entry(key[0]) for key in rows if len(key) == 1}


assert RECORDED == on_one_stack([
    (0, MAIN, True), (0, WORKER, True), (0, FETCH, True), (0, CRUNCH, True), (10, FETCH, False),
    (10, FETCH, True), (10, CRUNCH, False), (10, FETCH, False), (10, WORKER, False), (10, MAIN, False),
])


def interleaved(rng):
    """main starts three threads, which take turns to call and return at random, and waits for them."""
    events, stacks, steps = [(0, MAIN, True)], [[], [], []], rng.randrange(5, 80)
    while len(events) < steps or any(stacks):
        now, stack = len(events), rng.choice(stacks)
        if now < steps and (not stack or rng.random() < 0.5):
            stack.append(rng.choice([WORKER, FETCH, CRUNCH, MAIN]))
            events.append((now, stack[-1], True))
        elif stack:
            events.append((now, stack.pop(), False))
    return events + [(len(events), MAIN, False)]


# However the threads take turns, a run's time is what the clock said.
for seed in range(0, 100, 2):
    before, after = interleaved(random.Random(seed)), interleaved(random.Random(seed + 1))
    save("before.prof", on_one_stack(before))
    save("after.prof", on_one_stack(after))
    expect_in(report("before.prof", "after.prof"), f"{before[-1][0]}.000 s before {after[-1][0]}.000 s after")
