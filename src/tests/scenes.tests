// Helpers for this folder, which has a file of tests for each topic. Each file begins with the
// findings on small scenes, and ends with the command's whole output.
import ../analysis
import ../findings { Finding }
import ../helpers { plan_of }

const callees = """
  import copy
  def drain(stock):
    stock['water'].pop()
    return stock
  def reset(stock): stock['water'] = 0
  def spend(stock, amount): stock['water'] -= amount
  def show(stock): print(stock)
  """

pub fn findings_in(source: Str) -> List<Finding> {
  loaded = plan_of("{source}\n{callees}")
  analysis.analyze(loaded).findings
}

// Spells the reports on a scene that follows some other code. "road:S? 2>3" says that the call of
// road on the scene's line 2 may alter S, which is used again on line 3. A sure report has no "?".
fn reported_after(start: Str, scene: Str) -> Text {
  offset = start.count("\n")
  findings_in(start + scene)
    .map(finding => {
      input = finding.input
      doubt = if finding.is_known() { "" } else { "?" }
      uses =
        finding.reuses.map(each => if each is :later(at) { "{at.line - offset}" } else { "shared" })
      "{input.callee}:{input.argument}{doubt} {input.call.line - offset}>{uses.join(",")}"
    })
    .join(" ")
}

// The scene is the body of a function f(a, b).
pub fn reported_in_body(body: Str) -> Text {
  reported_after("def f(a, b):\n", "  " + body.replace("\n", "\n  "))
}

pub const holders = """
  import functools, heapq, random
  from depots import SHARED, Ledger
  S = dict(north=dict(water=[1]), south=dict(water=[1]))
  @functools.cache
  def load(): return dict(north=dict(water=[1]), south=dict(water=[1]))
  """

pub fn with_holders(scene: Str) -> Text { reported_after("{holders}\n", scene) }

// Reports on a function f with this body, which is called twice on the line after it.
pub fn called_twice(body: Str) -> Text {
  with_holders("def f(n=0):\n  {body.replace("\n", "\n  ")}\nf(); f()")
}

pub const runners = """
  def road(n=0): x = S; x['north']['water'].pop()
  def look(): print(S['north'])
  def compare(all): return [run() for run in all]
  """

pub fn with_runners(scene: Str) -> Text { reported_after("{holders}\n{runners}\n", scene) }
