// Keeps memory free so that a bank can still be frozen once records have filled the rest.
import runtime
import serving
import settings

// The store stops at 75%, and its own reserve takes only changes of about a kilobyte, which is less
// than a survey's note may be. So every other write stops sooner.
const percent_for_any_write = 70

pub fn is_only_for_freezes() -> Bool { serving.lasts_past(percent_for_any_write, 0) }

// The store's 75% also counts whatever of the program's code doesn't fit in about an eighth of the
// limit. That grows as more of the code runs, and would take the freezes' share. It all fits in an
// eighth of this.
const least_limit = 128 << 20

pub fn require_enough() {
  if runtime.read(:memory_limit) is some(limit) and limit < least_limit {
    fail settings.invalid(
      "STET_MEMORY",
      "the memory limit has to be at least 128M, to keep room for freezes",
    )
  }
}
