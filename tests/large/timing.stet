// Compares the work of two ways to do a job. It counts CPU time, which other scripts that run at
// the same time hardly change, and only ratios, which a slower machine doesn't.
import unix { Process }

pub data TooSlow { job: Text, took: Duration, limit: Duration }

pub fn cpu_time() -> Duration {
  :ok(user, system, _) = Process.resource_usage() else panic("a process can read its own usage")
  Duration.from_ms((user + system) / 1000)
}

// Fails if the CPU time since `start` is over the limit.
pub fn expect_done(job: Str, start: Duration, limit: Duration) {
  took = cpu_time() - start
  Console.print("{job}: {took} of CPU time, where {limit} would do")
  if took > limit { fail TooSlow { job, took, limit } }
}

// A busy machine can still slow one half of a comparison, so this gives a check three tries.
pub fn patiently<E>(check: fn() fails E | TooSlow) {
  for _ in 0..2 {
    check() catch TooSlow(_) { continue }
    return
  }

  check()
}
