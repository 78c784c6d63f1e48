"""Runs the command, reads what it says, and tallies its mistakes. Each script has its own judgment
of what Python does.
"""
import os
import re
import subprocess
import sys
from pathlib import Path

from watching import DEEP


def write_files(files):
    for path, text in files.items():
        Path(path).parent.mkdir(parents=True, exist_ok=True)
        Path(path).write_text(text)


def write_numbered(texts):
    """Writes 0.py, 1.py and so on, and returns those names."""
    files = {f"{number}.py": text for number, text in enumerate(texts)}
    write_files(files)
    return list(files)


def batches(cases, size=200):
    """One run on many programs is far quicker than a run on each."""
    return [cases[start:start + size] for start in range(0, len(cases), size)]


def run_unchecked(*arguments, timeout=120):
    return subprocess.run([os.environ["PROGRAM"], *arguments], capture_output=True, text=True,
                          timeout=timeout)


def run_command(*arguments, timeout=120, stderr=""):
    """Returns the output, once it's checked standard error and the exit code."""
    run = run_unchecked(*arguments, timeout=timeout)
    assert run.stderr == stderr, (arguments, run.stderr)
    assert run.returncode == (1 if ", which is used again\n" in run.stdout else 0)
    return run.stdout


def conclude(programs, mistakes):
    """Each program has None, or a title such as "Missed". It fails if there's any such title, and
    shows the first few programs that have each.
    """
    wrong = {}
    for program, title in zip(programs, mistakes, strict=True):
        if title:
            wrong.setdefault(title, []).append(program)
    for title, examples in wrong.items():
        for program in examples[:3]:
            print(f"{title}:\n{program}\n")
    counts = {title: len(examples) for title, examples in wrong.items()}
    print(f"Of {len(programs)} programs, these were wrong: {counts}")
    if wrong:
        sys.exit(1)


def advised_depths(words):
    """Returns the depth of each copy that some advice names. It may depend on the types."""
    return [int(depth or DEEP) for depth in re.findall(r"depth (\d+)|a deep copy", words)]


def summarized_depth(output, function, parameter):
    summary = re.search(rf"def {function}\n((?:  .*\n)+)", output)[1]
    return max(advised_depths(re.search(rf"^  {parameter}: (.*)", summary, re.M)[1]), default=0)


class Report:
    """A paragraph about one input of one call."""

    def __init__(self, text):
        self.text = text
        heading, *details, needs = text.split("\n")
        self.site, self.callee, self.input = re.fullmatch(
            r"(\S+): (.*) (?:alters|may alter) (.*), which is used again", heading).groups()
        self.causes = set(re.findall(r"^  (?:changes|passes) .*? at (\S+:\d+): ", text, re.M))
        self.uses = set(re.findall(r"^  used again at (\S+:\d+): ", text, re.M))
        self.uncopied = set(re.findall(r"doesn't protect (.*), which needs a deep copy", text))
        self.depths = advised_depths(needs)


def reports_in(output):
    return [Report(text) for text in output.split("\n\n") if ", which is used again\n" in text]
