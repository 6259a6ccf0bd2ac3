import system { FakeLog, FakeStdout }

test "the demo proves, refutes, gets stuck, and gets past that with a lemma" {
  var stdout = FakeStdout.new()
  code = with Console = edit stdout, Log = FakeLog.new() { main() }
  expect code == 0

  printed = stdout.out.utf8_lossy()
  expect printed.starts_with("reverse(reverse(xs)) = xs\nby induction on xs:\n")
  [refuted, stuck, proved] = printed.lines().last_items(3) else panic("three answers")
  expect refuted.starts_with("false: when xs = Cons(Zero, Nil), ys = Cons(Succ(Zero), Nil),")
  expect stuck.starts_with("stuck at onto(onto(xs1, Cons(n1, Nil)), Nil) = Cons(n1, xs1)")
  expect proved == "proved: onto(onto(xs, Nil), Nil) = xs"
}

test "the demo proves that a sort sorts, and shows how each premise was shown" {
  var stdout = FakeStdout.new()
  with Console = edit stdout { show_sorting_proof() }
  expect stdout.out.utf8_lossy().contains("""
        sorted(insert(n1, sort(xs1))) = True  by sort
        True = True  by lemma insert_sorted, since:
          sorted(sort(xs1)) = True
          True = True  by the hypothesis
    """)
}
