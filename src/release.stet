// How many of a bank's units its passed milestones release.
import ./values { Amount, Units }

pub type Percent = Int where 1 <= it <= 100

// P1. The running total is what's rounded, so no unit is lost between milestones.
pub fn released_units(total: Amount, percents: [Percent], passed: Size) -> Units {
  require percents.sum() == 100, passed <= percents.size
  claim never panics

  // It's the greatest integer whose hundredfold is at most the total times the passed percents.
  claim 100 * result <= total * percents[..passed].sum() < 100 * (result + 1)
  claim result <= total
  claim if passed == percents.size { result == total }

  // Some credits are held back until the last milestone has passed.
  claim if passed < percents.size { result < total }

  total * percents[..passed].sum() / 100
}

expect [0, 1, 2, 3].map(passed => released_units(1001, [15, 35, 50], passed)) == [0, 150, 500, 1001]
expect [1, 2].map(passed => released_units(1, [99, 1], passed)) == [0, 1]
expect released_units(1_000_000_000, [99, 1], 1) == 990_000_000
