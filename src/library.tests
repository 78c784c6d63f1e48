import ./helpers { changed_by }

test "methods and functions that change a container" {
  line = each(
    "a.append(b)",
    "a.extend(b)",
    "a.insert(0, b)",
    "a.pop()",
    "a.remove(b)",
    "a.sort()",
    "a.clear()",
    "a.update(b)",
    "a.setdefault(b, 0)",
    "a.popitem()",
    "a.add(b)",
    "setattr(a, b, 1)",
    "import random; random.shuffle(a)",
    "from heapq import heappush as push; push(a, b)",
  )
  expect changed_by(line) == "a"
}

test "those that only read" {
  line = each(
    "print(len(a), sum(a), *b)",
    "sorted(a, key=len)",
    "a.get(b, 0)",
    "', '.join(a)",
    "a.name.lower()",
    "import json; json.dumps(a, indent=2)",
    "with open(a) as out: out.write(b)",
    "raise ValueError(a)",
    `'{x}'.format(x=a)`,
  )
  expect changed_by(line) == ""
}

test "a shallow copy protects only the outer container" {
  duplicate = each(
    "list(a)",
    "dict(a)",
    "a.copy()",
    "copy.copy(a)",
    "sorted(a)",
    "list(filter(None, a))",
    "dict(a.items())",
  )
  expect changed_by("x = {duplicate}; x.clear()") == ""
  expect changed_by("x = {duplicate}; x[b].clear()") == "a[*]"
}

test "a deep copy protects everything" {
  expect changed_by("x = copy.deepcopy(a); x[0].stops.pop(); mystery(x)") == ""
  expect changed_by("x = copy.deepcopy(a); x[0].stops = b; x[0].stops.pop()") == "b"
}

test "items are followed through the builtins that pass them on" {
  line = each(
    "for k, v in a.items(): v.clear()",
    "for v in a.values(): v.clear()",
    "a.get(b).clear()",
    "for n, v in enumerate(a): v.clear()",
    "for v, w in zip(a, b): v.clear()",
    "min(a, key=len).clear()",
    "next(iter(a), None).clear()",
    "import collections\nx = collections.defaultdict(list)\nx[b].extend(a)\nx[b][0].clear()",
  )
  expect changed_by(line) == "a[*]"
}

test "a list's positions are forgotten when its items move" {
  expect changed_by("x = [a, b]; x[0].clear()") == "a"
  expect changed_by("x = [a, b]; x.reverse(); x[0].clear()") == "a b"
}

test "a look-alike of a builtin is unknown code" {
  expect changed_by("from vendor import len; len(a)") == "a!"
  expect changed_by("connect().add(a)") == "a!"
  expect changed_by("b.insert(a)") == "a! b!"
  expect changed_by("b.format(a)") == "a! b!"
  expect changed_by("sorted(a, key=mystery)") == "a[*]!"
  expect changed_by("import json; json.dumps(a, default=mystery)") == "a!"
}
