import system { FakeLog, FakeStdout }

test "the demo proves, refutes, gets stuck, and gets past that with a lemma" {
  var stdout = FakeStdout.new()
  code = with Console = edit stdout, Log = FakeLog.new() { main() }
  expect code == 0

  printed = stdout.out.utf8_lossy()
  expect printed.starts_with("reverse(reverse(xs)) = xs\nby induction on xs:\n")
  [refuted, stuck, proved] = printed.lines().last_items(3) else panic("three answers")
  expect refuted.starts_with("false: when xs = Cons(Zero, Nil), ys = Cons(Succ(Zero), Nil),")
  expect stuck.starts_with("stuck at onto(onto(xs1, Cons(n1, Nil)), Nil) = Cons(n1, xs1)")
  expect proved == "proved: onto(onto(xs, Nil), Nil) = xs"
}
