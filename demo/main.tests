import system { FakeLog, FakeStdout }

test "the demo prints the nurses' shifts" {
  var stdout = FakeStdout.new()
  code = with Console = edit stdout, Log = FakeLog.new() { main() }
  expect code == 0
  expect stdout.out.utf8_lossy() == """
    Ann works DD[DDNN..]
    Bo works [DD..]
    If Bo starts three days late: .[..DD]
    If Ann takes day 10 off: DDDDNN..DD.[N..DDN]
    That first differs from her usual pattern on day 10
    Ann's Sundays: [..DDNN]
    Ann's shifts while Bo is off: [DD..NN]
    Days off together in the first year: 60
    The millionth is on day 5999995
    First night shift together: never
    With a lower limit, the working cycle would need 12 items, but max_cycle is 10

    """
}
