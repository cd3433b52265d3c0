// How the scripts here run a job. They're for jobs that are too slow for an ordinary test:
// - A `large_` script checks the answers for the largest inputs, with `check`.
// - A `cost_of_` script guards one rule of COSTS.md, with `check_within`. Each should take under a
//   minute, so start another when one gets near that.
// A job that takes under a second belongs in tests/costs.tests, which every `stet test` runs.
import tasks

pub data Wrong { job: Text }

// Fails unless the job's answer is right, and prints how long it took.
pub fn check<E>(job: Str, is_right: fn() -> Bool fails E) {
  Console.print(job)
  start = Clock.monotonic()
  if not is_right() { fail Wrong { job } }
  Console.print("  took {Clock.monotonic() - start}")
}

// Also stops a job that goes over its limits. The one on time leaves room for a slow machine.
pub fn check_within<E: Copy>(job: Str, megabytes: Size, is_right: concurrent fn() -> Bool fails E) {
  limits = tasks.Limits { cpu: :total(100s), memory: megabytes << 20 }
  check(job, () => tasks.isolated(limits: limits, is_right))
}
