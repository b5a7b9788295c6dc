"""The Python side of loader.stet."""
from __future__ import annotations

import io
import os
import pstats
import types

from stet import CallerRecord, FunctionRecord, Seconds, Site, Unreadable


def load(folder: str, name: str) -> list[FunctionRecord]:
    try:
        # pstats prints its own complaints, which mustn't end up in the report.
        stats = pstats.Stats(os.path.join(folder, name), stream=io.StringIO()).stats
        positions = {key: position for position, key in enumerate(stats)}
        return [function_record(key, entry, positions) for key, entry in stats.items()]
    except OSError as error:
        raise Unreadable(error.strerror.lower()) from error
    except (AttributeError, EOFError, MemoryError, OverflowError, SystemError, TypeError, ValueError) as error:
        # pstats checks nothing, so any other file makes it trip over whatever it finds there.
        raise Unreadable("it isn't a Python profile, or it's empty or damaged") from error


def function_record(key, entry, positions) -> FunctionRecord:
    file, line, name = key
    if isinstance(name, types.CodeType):
        name = name.co_name  # `python -m profile` names its outermost entry by the script's code.
    primitive_calls, calls, own, cumulative, callers = entry
    return FunctionRecord(
        Site(text(file), integer(line), text(name)),
        integer(calls),
        integer(primitive_calls),
        Seconds(real(own), real(cumulative)),
        [caller_record(caller, record, positions) for caller, record in callers.items()],
    )


def caller_record(caller, record, positions) -> CallerRecord:
    if caller not in positions:
        raise Unreadable("it names a caller that it has no record of")
    if not isinstance(record, tuple):
        return CallerRecord(positions[caller], integer(record), None)

    # The two counts are in the opposite order to a function's.
    calls, _primitive_calls, own, cumulative = record
    return CallerRecord(positions[caller], integer(calls), Seconds(real(own), real(cumulative)))


def text(value) -> str:
    """A file name that isn't UTF-8 holds lone surrogates, which Stet's text can't."""
    return str.encode(value, "utf-8", "backslashreplace").decode()


def integer(value) -> int:
    if not isinstance(value, int) or abs(value) >= 1 << 63:
        raise ValueError("expected a 64-bit integer")
    return int(value)


def real(value) -> float:
    if not isinstance(value, (int, float)):
        raise ValueError("expected a number")
    return float(value)
