import ./helpers { changed_by_f }

test "a shared base is searched last" {
  var source = Program()
  source.add_file(
    "a.py",
    "class A: x = 1\nclass B(A): pass\nclass C(A, V): x = 2\nclass D(B, C): pass",
  )
  classes = Classes(source)
  expect classes.all[4] == Class { lineage: [4, 2, 3, 1], outside_bases: ["V"], family: [4] }
  expect classes.member(4, "x")?.scope == 3 and classes.member(4, "x", after: 3)?.scope == 1
}

test "classes may even inherit from each other" {
  expect changed_by_f("class A(B): pass\nclass B(A): pass\ndef f(a: A): a.x.y = 1") == "a.x"
}

test "an annotation settles what an operator does" {
  expect changed_by_f("def f(a: int, b): a += b") == ""
  expect changed_by_f("def f(a, b: float): a -= b") == ""
  expect changed_by_f("def f(a: list, b): a += b") == "a"
  expect changed_by_f("def f(a: dict[str, int], b): a['water'] -= b") == "a"
  expect changed_by_f("class D:\n  fuel: int\ndef f(a: list[D], b): a[0].fuel -= b") == "a[0]"
}

test "an object from unknown code isn't mistaken for a set" {
  expect changed_by_f("db = connect()\ndef f(a): db.add(a)") == "a!"
  expect changed_by_f("from orm import Session\ndef f(a, b: Session): b.add(a)") == "a! b!"
  expect changed_by_f("class P:\n  def __init__(s): s.db = connect()\n  def f(s, a): s.db.add(a)")
    == "a! s.db!"
}
