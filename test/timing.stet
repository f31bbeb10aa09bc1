// Runs one case of a script within limits on its time and memory, and prints how long it took.

import tasks

pub const plenty = 10_000_000

// Far more than any of these need, and far less than they would if it grew with their size squared.
const usual_limits = tasks.Limits { cpu: :total(20s), memory: 1 << 30 }

// For the calls that a user should hardly have to wait for, however large the input is.
pub const tight_limits = tasks.Limits { cpu: :total(5s), memory: 1 << 30 }

pub fn timed<E: Copy>(
  title: Str,
  is_right: concurrent fn() -> Bool fails E,
  limits: tasks.Limits = usual_limits,
) fails E {
  start = Clock.monotonic()
  was_right = tasks.isolated(limits, f: is_right) catch tasks.StopReport(stop) {
    panic("{title}: {stop}")
  }

  if not was_right { panic("wrong answer: {title}") }
  Console.print("{(Clock.monotonic() - start).ms()} ms: {title}")
}
