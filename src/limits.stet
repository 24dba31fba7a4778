// How many records there may be. Each write takes the limits as a parameter, so that a test can
// reach them, and src/main.stet claims that every route gives it those in SPEC.md.
import ./refusal { Refusal }

pub data Limits {
  banks: Quota = Quota { in_all: 10_000, per_caller: 2_000 },
  permits: Quota = Quota { in_all: 100_000, per_caller: 20_000 },
  sales: Quota = Quota { in_all: 1_000_000, per_caller: 100_000 },
  reservations: Quota = Quota { in_all: 1_000_000, per_caller: 100_000 },
  surveys_per_bank: Int = 2_000,
  amendments_per_permit: Int = 100,
}

pub data Quota { in_all: Int, per_caller: Int }

pub fn Quota.require_room(self, all: Int, by_caller: Int) {
  if all >= @in_all or by_caller >= @per_caller { fail Refusal.limit_reached }
}

pub spec fn Quota.is_used_up(self, all: Int, by_caller: Int) -> Bool {
  all >= @in_all or by_caller >= @per_caller
}
