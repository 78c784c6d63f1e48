"""Watches what Python code really does to its data. It knows nothing of the command."""
import copy
import sys
from dataclasses import dataclass

DEEP = 99


def contents(value):
    """Lists a container's slots, each with what it holds. It's None for anything else."""
    if isinstance(value, (list, tuple)):
        return list(enumerate(value))
    if isinstance(value, dict):
        return list(value.items())
    return list(vars(value).items()) if hasattr(value, "__dict__") and not callable(value) else None


def identities(held):
    return [(slot, id(item)) for slot, item in held]


class Snapshot:
    """Remembers each container in a value, with its least depth and what it holds now."""

    def __init__(self, value):
        self.rows, waiting = {}, [(value, 1)]
        for each, depth in waiting:
            if id(each) not in self.rows and (held := contents(each)) is not None:
                self.rows[id(each)] = (each, depth, held)
                waiting += [(item, depth + 1) for _, item in held]

    def holds(self, container):
        return id(container) in self.rows

    def take_changes(self):
        """Returns the containers that have changed since it was last asked, with their depths."""
        changed = []
        for container, depth, held in self.rows.values():
            now = contents(container)
            if identities(now) != identities(held):
                changed.append((container, depth))
                held[:] = now
        return changed


@dataclass
class Call:
    site: str
    function: str
    inputs: dict  # a snapshot for each parameter


@dataclass
class Change:
    container: object
    line: str
    inputs: list  # each running call that was given the container, with the parameter and the depth
    seen_at: set  # the lines that were running when it was printed later


class Tracer:
    """Notes the changes that are made to arguments by the code in some files, in a `with` block."""

    def __init__(self, *files):
        self.files, self.calls, self.changes = files, [], []

    def __enter__(self):
        sys.settrace(self.enter)
        return self

    def __exit__(self, *_):
        sys.settrace(None)

    def running_lines(self, frame):
        while frame:
            if frame.f_code.co_filename in self.files:
                yield f"{frame.f_code.co_filename}:{frame.f_lineno}"
            frame = frame.f_back

    def enter(self, frame, *_):
        code = frame.f_code
        if code.co_filename not in self.files:
            return None
        names = code.co_varnames[:code.co_argcount + code.co_kwonlyargcount]
        self.calls.append(Call(
            next(self.running_lines(frame.f_back), ""), code.co_qualname.replace("<locals>.", ""),
            {name: Snapshot(frame.f_locals[name]) for name in names}))
        return self.step

    def step(self, frame, event, _):
        changes = {}
        for call in self.calls:
            for name, snapshot in call.inputs.items():
                for container, depth in snapshot.take_changes():
                    changes.setdefault(id(container), Change(container, self.line, [], set()))
                    changes[id(container)].inputs.append((call, name, depth))
        self.changes += changes.values()
        if event == "return":
            self.calls.pop()
        self.line = next(self.running_lines(frame.f_back if event == "return" else frame), "")
        return self.step

    def see(self, value):
        seen = Snapshot(value)
        for change in self.changes:
            if seen.holds(change.container):
                change.seen_at.update(self.running_lines(sys._getframe()))


def copy_to_depth(value, depth):
    """Makes the copy that README.md shows for the depth."""
    if depth == DEEP:
        return copy.deepcopy(value)
    held = contents(value)
    if depth == 0 or held is None:
        return value
    if isinstance(value, tuple):
        return tuple(copy_to_depth(item, depth - 1) for item in value)
    duplicate = copy.copy(value)
    slots = duplicate if isinstance(value, (list, dict)) else vars(duplicate)
    for slot, item in held:
        slots[slot] = copy_to_depth(item, depth - 1)
    return duplicate
