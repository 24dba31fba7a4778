// Keeps memory free so that a bank can still be frozen once records have filled the rest.
import serving

// The store stops at 75%, and its own reserve takes only changes of about a kilobyte, which is less
// than a survey's note may be. So every other write stops sooner.
const percent_for_any_write = 70

pub fn is_only_for_freezes() -> Bool { serving.lasts_past(percent_for_any_write, 0) }
