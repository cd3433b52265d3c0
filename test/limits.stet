// What the scripts that limit time and memory share.
import tasks

pub data Wrong { job: Text }

// Stops a job that goes over its limits. The one on time leaves room for a slow machine.
pub fn check<E: Copy>(job: Str, megabytes: Size, is_right: concurrent fn() -> Bool fails E) {
  Console.print(job)
  limits = tasks.Limits { cpu: :total(100s), memory: megabytes << 20 }
  if not tasks.isolated(limits: limits, is_right) { fail Wrong { job } }
}
