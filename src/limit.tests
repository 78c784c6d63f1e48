import ./analysis { Analysis }
import ./helpers { plan_of }

const stock = "S = dict(north=dict(water=[1]))\n"
const drains = "x = dict(S); x['north']['water'].pop()"

fn analyzed(source: Str, steps: Int) -> Analysis {
  loaded = plan_of(stock + source)
  analysis.analyze(loaded, steps)
}

fn repeated(count: Size, pattern: Str, separator: Str = "\n") -> Text {
  List.filled_by(count, n => pattern.replace("#", "{n}")).join(separator)
}

test "a plain list or table is followed in full, whenever the steps run out" {
  names = repeated(100, "f#", ", ")
  scene = each(
    "compare([{names}])",
    "T = [{names}]\ndef go(n): T[n]()\npool.map(go, days)",
    "T = dict({repeated(100, "k#=(f#, S)", ", ")})\ndef go():\n  for f, _ in T.values(): f()",
    "compare([{repeated(100, "K#().run", ", ")}])",
    "def go(all): [each.run() for each in all]",
  )
  source = """
    {repeated(100, "def f#(): {drains}")}
    {repeated(100, "class K#:\n  def run(k): f#()")}
    def compare(all): [run() for run in all]
    {scene}
    """
  whole = analyzed(source, steps_for_all)
  found = analyzed(source, each(0, 1000, 3000))
  expect whole.findings.size == 100 and found.findings == whole.findings and found.gaps.is_empty()
}

test "once the steps run out, a function is followed at 64 calls, and the next is named" {
  (count, gaps) = each((64, 0), (65, 1))
  source = "def f(): {drains}\n" + repeated(count, "def g#(): mystery(f)")
  found = analyzed(source, 0)
  expect found.findings.size == 64
    and found.gaps == List.filled(gaps, Location { file: 0, line: 67 })
  expect analyzed(source, steps_for_all).findings.size == count
}

test "and a large function that has stopped somewhere isn't gone over again, though others are" {
  (extra, count, is_found) =
    each(("mystery(K().go)", 1, true), ("mystery(K().go)", 900, false), ("pass", 900, true))
  source = """
    {repeated(20, "A# = []", "; ")}
    class K:
      def go(k): print({repeated(20, "A#", ", ")})
    def f(): {drains}
    def look(a): a['n'].pop()
    def main(a):
      {extra}
      {repeated(count, "look(a)", "; ")}
      for name in T: T[name]()
    T = dict(road=f)
    main(dict(n=[]))
    """
  found = analyzed(source, 0)
  expect found.findings.any(finding => finding.input.callee == "f") == is_found
  expect found.gaps.is_empty() == (extra == "pass")
  expect analyzed(source, steps_for_all).findings.any(finding => finding.input.callee == "f")
}

test "and a getattr is followed if it may find 32 functions, and named if it may find more" {
  (count, findings, gaps) = each((32, 32, 0), (33, 0, 1))
  source = "class K:\n{repeated(count, "  def f#(k): {drains}")}\nfor n in N: getattr(K(), n)()"
  found = analyzed(source, 0)
  expect found.findings.size == findings
    and found.gaps == List.filled(gaps, Location { file: 0, line: 36 })
  expect analyzed(source, steps_for_all).findings.size == count
}

test "and a method that uses much shared data isn't, though a function is" {
  body = "{drains}; print({repeated(20, "A#", ", ")})"
  source = """
    {repeated(20, "A# = []", "; ")}
    class K:
      def go(k): {body}
    def f(): {body}
    mystery(K().go)
    mystery(f)
    """
  found = analyzed(source, 0)
  expect found.findings.map(finding => finding.input.callee) == ["f"]
  expect found.gaps == [Location { file: 0, line: 6 }]
  expect analyzed(source, steps_for_all).findings.size == 2
}

type Link = calls(u8) | hands(u8) | hands_method(u8) | looks_up | guesses | drains | reads_all

test "a report goes missing only where a gap is owned up to" (bodies: List<List<Link>>, steps: u8) {
  count = min(bodies.size, 6)
  var source = "T = []; {repeated(20, "A# = []", "; ")}\n"
  for n in 0..count {
    body = bodies[n].first_items(4).map(link => match link {
      :calls(other) => "f{Int(other) % count}(k)"
      :hands(other) => "mystery(f{Int(other) % count})"
      :hands_method(other) => "mystery(K{Int(other) % count}().go)"
      :looks_up => "T[k](k)"
      :guesses => "k.go()"
      :drains => drains
      :reads_all => "print({repeated(20, "A#", ", ")})"
    })

    source.add("def f{n}(k): pass; {body.join("; ")}\nT.append(f{n})\n")
    source.add("class K{n}:\n  def go(k): f{n}(k)\n")
  }

  whole = analyzed(source, steps_for_all)
  found = analyzed(source, steps)
  expect found.summaries == whole.summaries
  expect whole.gaps.is_empty()
  expect found.findings == whole.findings or not found.gaps.is_empty()
}

test "every function in a long list is seen to alter its default" {
  source = repeated(1200, "def f#(s=S): s['north']['water'].pop()")
  found = analyzed("{source}\nmystery([{repeated(1200, "f#", ", ")}])", steps_for_all)
  expect found.findings.size == 1200 and found.gaps.is_empty()
}

test "a table that's too long to return is a gap, at its builder's call" {
  (count, reports, gaps) = each((200, 200, 0), (400, 0, 1))
  source = """
    mystery(build())
    def build(): return [{repeated(count, "f#", ", ")}]
    {repeated(count, "def f#(): {drains}")}
    """
  found = analyzed("def main():\n  " + source, steps_for_all)
  expect found.findings.size == reports
  expect found.gaps == List.filled(gaps, Location { file: 0, line: 3 })
}

test "one that a function puts in a global isn't" {
  source = """
    T = []
    def fill(): T.extend([{repeated(400, "f#", ", ")}])
    def main(): fill(); mystery(T)
    {repeated(400, "def f#(): {drains}")}
    """
  found = analyzed(source, steps_for_all)
  expect found.findings.count(finding => finding.input.callee.starts_with("f")) >= 400
  expect found.gaps.is_empty()
}

test "a handed function's helper that's too tangled to follow is a gap" {
  source = """
    def mix(s): return [{repeated(400, "[s]", ", ")}]
    def f(): mix(S)
    mystery(f)
    """
  found = analyzed(source, steps_for_all)
  expect found.findings.is_empty() and found.gaps == [Location { file: 0, line: 3 }]
}

test "so is a run whose default isn't followed, because the caller's data is tangled" {
  source = """
    all = [{repeated(150, "[]", ", ")}]
    for each in all: each.extend(all)
    mystery([{repeated(100, "lambda s=S: s.clear()", ", ")}])
    """
  found = analyzed(source, steps_for_all)
  expect found.findings.size < 100 and found.gaps == [Location { file: 0, line: 4 }]
}

test "so is a call that alters a global which was set up as a tangle, but not as many trials" {
  (setup, reports, gaps) = each(
    ("T = [{repeated(20, "[]", ", ")}]\nfor each in T: each.extend(T)", 0, 1),
    (
      "S = dict({repeated(60, "d#=[]", ", ")})\nT = [{repeated(60, "list(S.values())", ", ")}]",
      1,
      0,
    ),
  )
  found = analyzed("{setup}\ndef f(s): s[0].clear()\ndef main(): [f(s) for s in T]", steps_for_all)
  expect found.findings.size == reports
  expect found.gaps == List.filled(gaps, Location { file: 0, line: 5 })
}
