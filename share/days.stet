// Sums on days.
import time { Date }

// This is negative if `to` is the earlier day.
pub fn days_between(from: Date, to: Date) -> Int { Int(to.day_number()) - from.day_number() }
