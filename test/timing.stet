// Times the calls that the scripts make, and stops one that takes too long.
import tasks { Limits, StopReport }

// Returns the call's answer, and panics if it needs more than this much of the processor.
pub fn timed<R: Copy + Owned, E: Copy>(
  name: Str,
  time: Duration,
  call: concurrent fn() -> R fails E,
) -> R fails E {
  start = Clock.monotonic()
  answer = tasks.isolated(Limits { cpu: :total(time) }, f: call) catch StopReport(report) {
    panic("{name} was stopped: {report}")
  }

  Console.print("{name}: {(Clock.monotonic() - start).ms()} ms of {time.ms()}")
  answer
}

// Panics unless the call returns true in time. The default suits a call that takes well under a
// second, and leaves room for a slow machine.
pub fn check<E: Copy>(name: Str, passes: concurrent fn() -> Bool fails E, time: Duration = 4s)
    fails E {
  if not timed(name, time, passes) { panic("{name} gave a wrong answer") }
}
