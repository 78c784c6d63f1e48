import ./analysis { Analysis }
import ./program { Program }

const stock = "S = dict(north=dict(water=[1]))\n"
const drains = "x = dict(S); x['north']['water'].pop()"

fn analyzed(source: Str, steps: Int) -> Analysis {
  var loaded = Program()
  loaded.add_file("plan.py", stock + source)
  analysis.analyze(loaded, steps)
}

fn repeated(count: Size, pattern: Str, separator: Str = "\n") -> Text {
  List.filled_by(count, n => pattern.replace("#", "{n}")).join(separator)
}

test "a plain list or table is followed in full, whenever the steps run out" {
  names = repeated(100, "f#", ", ")
  scene = each(
    "compare([{names}])",
    "T = [{names}]\ndef go(n): T[n]()\npool.map(go, days)",
    "T = dict({repeated(100, "k#=(f#, S)", ", ")})\ndef go():\n  for f, _ in T.values(): f()",
    "compare([{repeated(100, "K#().run", ", ")}])",
    "def go(all): [each.run() for each in all]",
  )
  source = """
    {repeated(100, "def f#(): {drains}")}
    {repeated(100, "class K#:\n  def run(k): f#()")}
    def compare(all): [run() for run in all]
    {scene}
    """
  whole = analyzed(source, steps_for_all)
  found = analyzed(source, each(0, 1000, 3000))
  expect whole.findings.size == 100 and found.findings == whole.findings and found.gaps.is_empty()
}

test "once the steps run out, a function is followed at 64 calls, and the next is named" {
  (count, gaps) = each((64, 0), (65, 1))
  source = "def f(): {drains}\n" + repeated(count, "def g#(): mystery(f)")
  found = analyzed(source, 0)
  expect found.findings.size == 64
    and found.gaps == List.filled(gaps, Location { file: 0, line: 67 })
  expect analyzed(source, steps_for_all).findings.size == count
}

test "and a method that uses much shared data isn't, though a function is" {
  body = "{drains}; print({repeated(20, "A#", ", ")})"
  source = """
    {repeated(20, "A# = []", "; ")}
    class K:
      def go(k): {body}
    def f(): {body}
    mystery(K().go)
    mystery(f)
    """
  found = analyzed(source, 0)
  expect found.findings.map(finding => finding.input.callee) == ["f"]
  expect found.gaps == [Location { file: 0, line: 6 }]
  expect analyzed(source, steps_for_all).findings.size == 2
}

type Link = calls(u8) | hands(u8) | hands_method(u8) | looks_up | guesses | drains | reads_all

test "a report goes missing only where a gap is owned up to" (bodies: List<List<Link>>, steps: u8) {
  count = min(bodies.size, 6)
  var source = "T = []; {repeated(20, "A# = []", "; ")}\n"
  for n in 0..count {
    body = bodies[n].first_items(4).map(link => match link {
      :calls(other) => "f{Int(other) % count}(k)"
      :hands(other) => "mystery(f{Int(other) % count})"
      :hands_method(other) => "mystery(K{Int(other) % count}().go)"
      :looks_up => "T[k](k)"
      :guesses => "k.go()"
      :drains => drains
      :reads_all => "print({repeated(20, "A#", ", ")})"
    })

    source.add("def f{n}(k): pass; {body.join("; ")}\nT.append(f{n})\n")
    source.add("class K{n}:\n  def go(k): f{n}(k)\n")
  }

  whole = analyzed(source, steps_for_all)
  found = analyzed(source, steps)
  expect found.summaries == whole.summaries
  expect whole.gaps.is_empty()
  expect found.findings == whole.findings or not found.gaps.is_empty()
}
