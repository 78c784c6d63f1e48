#!/usr/bin/env python3
"""Puts marks on random lines of random programs, and checks that they hide only what they name.

To try more programs, pass the first seed and the count.
"""
import re
import sys

from harness import reports_in, run_unchecked, write_files
from random_code import CLOSING_PRELUDE, PRELUDE, Generator

NAMES = ["a", "b", "p", "q", "v0", "v1", "v2", "v3"]


def output_for(lines, *options):
    """Returns the summaries, the reports and the number accepted, with no marks in what's quoted."""
    write_files({"plan.py": "\n".join(lines)})
    run = run_unchecked(*options, "plan.py")
    output = re.sub(r"  # who-changed.*", "", run.stdout)
    reports = reports_in(output)
    assert run.returncode == bool(reports), run.stderr
    count = re.search(r"^Reports accepted by marks: (\d+)\.$", output, re.M)
    return output.split("\n\n")[0], reports, int(count[1]) if count else 0


def is_named(report, lines):
    def names_at(line):
        return re.findall(r"\w+", "".join(line.partition("# who-changed: ")[2].split(" ", 1)[1:]))

    at_call = names_at(lines[int(report.site.split(":")[1]) - 1])
    at_def = [line for line in lines if line.startswith(f"def {report.callee}(") and "meant" in line]
    return set(at_call) & set(re.findall(r"\w+", report.input)) or at_def


def check_accepting(lines, chance):
    """Returns the number of reports that were accepted."""
    summaries, before, _ = output_for(lines)
    marked = [
        f"{line}  # who-changed: {chance.choice(['meant', 'shared'])} "
        + ", ".join(chance.sample(NAMES, 3)) if chance.random() < 0.4 else line for line in lines]
    assert [each.text for each in output_for(marked, "--no-marks")[1]] == [
        each.text for each in before]

    marked_summaries, after, accepted = output_for(marked)
    assert marked_summaries == summaries
    left = {each.text for each in after}
    lost = [each for each in before if each.text not in left]
    for report in lost:
        assert is_named(report, marked), f"no mark names this:\n{report.text}"
    assert len(lost) <= accepted <= sum(bool(is_named(each, marked)) for each in before)
    return accepted


def check_harmless(lines):
    """A harmless `mystery` must come to the same as one that only reads. Which line is found first
    may differ, so just the headings and the advice are compared.
    """
    def reports_with(call, mark):
        rewritten = [re.sub(r"^( *)(?=print\(p, q)", rf"\1{call}(p, v2){mark}\n\1", line)
                     .replace("  tick()", f"  {call}(b){mark}") for line in lines]
        return sorted((each.text.split("\n")[0], each.depths) for each in output_for(rewritten)[1])

    assert reports_with("mystery_", "  # who-changed: harmless") == reports_with("print", "")


first, count = map(int, sys.argv[1:] or [0, 40])
total = 0
for seed in range(first, first + count):
    generator = Generator(seed, has_closures=True)
    source = PRELUDE + CLOSING_PRELUDE + "".join(generator.function() for _ in range(4))
    source += "".join(generator.caller(name, levels) for name, levels, _ in generator.functions)
    try:
        total += check_accepting(source.split("\n"), generator.random)
        check_harmless(source.split("\n"))
    except AssertionError as error:
        sys.exit(f"seed {seed}: {error}")

# Marks that never accepted anything would pass the rest.
print(f"{total} reports were accepted")
assert total > count
