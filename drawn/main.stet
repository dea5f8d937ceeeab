// Runs the checks on drawn tables that are too slow for `stet test`. test/drawn.sh builds it.
import ./counts
import ./share
import ./uncertain

fn main() -> u8 {
  checks = counts.checks() + share.checks() + uncertain.checks()
  for check in checks {
    verdict = if check.passes() { "passed" } else { "FAILED" }
    tally = "{check.right_count()} of {check.outcomes.size}, where {check.pass_mark} will do"
    Console.print("{verdict}: {check.title} ({tally})")
  }

  if checks.all(check => check.passes()) { 0 } else { 1 }
}
