import system { FakeLog, FakeStdout }

test "the demo shows the sound thread, what it left out, the repaired threads and the parts list" {
  var stdout = FakeStdout.new()
  code = with Console = edit stdout, Log = FakeLog.new() { main() }
  expect code == 0
  expect stdout.out.utf8_lossy() == """
    My mudguard rubs.
      Try a narrower tire.
        That worked!
      Or bend the stays.
    Fault: the parent of row 3 is missing
    Not shown: post 5
    Not shown: post 6

    My mudguard rubs.
      Try a narrower tire.
        That worked!
      Or bend the stays.
    [post 2 was deleted]
      Who deleted the question?
        A moderator.

    path,count
    bicycle,1
    bicycle/frame,1
    bicycle/wheel,2
    bicycle/wheel/spoke,32

    """
}
