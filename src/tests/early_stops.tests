// What's said when the analysis gives up. limit.tests has where it does.
import server/scenarios { run_command }
import ../main { expect_report, with_files }

test "a run that stops early says so, and gives no plain all-clear" with scenarios {
  names = List.filled(400, "[by_road]").join(", ")
  source = "def by_road(): pass\ndef build(): return [{names}]\n" + "compare(build())\n".repeat(7)
  expected = """
    Some handed or looked-up functions are too tangled to follow, so reports may be missing.
      stopped at plan.py:3: compare(build())
      stopped at plan.py:4: compare(build())
      stopped at plan.py:5: compare(build())
      stopped at plan.py:6: compare(build())
      stopped at plan.py:7: compare(build())
      and on 2 more lines

    No altered input is used again in the code that was followed.

    """
  expect_report(source, 3, expected)
}

test "findings and unread files come before an early stop" with scenarios {
  names = List.filled(400, "[by_road]").join(", ")
  gap = "def by_road(): pass\ndef build(): return [{names}]\ncompare(build())"
  (paths, code, closing) = each(
    ("gap.py drains.py", u8(1), "Inputs that are used again: 1 altered, 0 possibly altered."),
    ("gap.py broken.py", 2, "No altered input is used again in the files that were read."),
  )
  drains = "def f(x): x.pop()\nx = [1]\nf(x)\nprint(x)"
  with_files([("gap.py", gap), ("drains.py", drains), ("broken.py", "def")], () => {
    result = run_command(paths)
    expect result.exit_code == code and result.stdout.contains("stopped at gap.py:3")
    expect result.stdout.ends_with("\n\n{closing}\n")
  })
}

test "a returned table that's too large is named where it's handed over" with scenarios {
  source = "def idle(): pass\ndef build(): return [{"[idle], ".repeat(400)}]\ncompare(build())\n"
  expected = """
    Some handed or looked-up functions are too tangled to follow, so reports may be missing.
      stopped at plan.py:3: compare(build())

    No altered input is used again in the code that was followed.

    """
  expect_report(source, 3, expected)
}
