"""Compares what the command says of some small programs with what they really do in Python."""
from concurrent.futures import ThreadPoolExecutor

from harness import conclude, reports_in, run_command, summarized_depth, write_files
from watching import Snapshot

IMPORTS = """\
import asyncio, collections, copy, functools, itertools, json
from dataclasses import KW_ONLY, InitVar, dataclass, field, replace
from typing import NamedTuple
"""


def outputs_for(sources, errors=None, others=()):
    def output_for(number, source):
        write_files({f"plan{number}.py": source})
        return run_command(f"plan{number}.py", *others, stderr=errors[number] if errors else "")

    with ThreadPoolExecutor(2) as pool:
        return list(pool.map(output_for, range(len(sources)), sources))


def printed_by(source):
    printed = []
    exec(source, {"print": lambda *values: printed.append(repr(values)), "__name__": "__main__"})
    return printed


def check_reports(programs):
    """Each program takes from a depot by `-= 200`. There must be a report just when what it prints
    depends on that.
    """
    sources = [IMPORTS + program for program in programs]
    mistakes = []
    for source, output in zip(sources, outputs_for(sources)):
        is_seen = printed_by(source) != printed_by(source.replace("-= 200", "-= 0"))
        is_reported = bool(reports_in(output))
        mistakes.append(None if is_seen == is_reported else "Missed" if is_seen else "False alarm")
    conclude(sources, mistakes)


def check_summaries(programs, may_doubt=False):
    """Each program defines f(stock). Its summary must cover what it really changes. Unless unknown
    code is allowed for, it must say "not changed" if it changes nothing.
    """
    sources = [IMPORTS + program for program in programs]
    mistakes = []
    for source, output in zip(sources, outputs_for(sources)):
        stock = {"north": {"water": 900}, "south": {"water": 400}}
        before, scope = Snapshot(stock), {"__name__": "__main__"}
        exec(source, scope)
        scope["f"](stock)
        needed = max((depth for _, depth in before.take_changes()), default=0)
        advised = summarized_depth(output, "f", "stock")
        is_alarm = advised and not needed and not may_doubt
        mistakes.append("Missed" if advised < needed else "False alarm" if is_alarm else None)
    conclude(sources, mistakes)
