import ./helpers { date }

// The limit tells these agreements apart.
fn agreement(from: Str, limit_minutes: LimitMinutes) -> Agreement {
  terms = Terms { ..founding_terms, limit_minutes }
  Agreement { from: date(from), terms, recorded_by: "tere", recorded_at: Moment.epoch() }
}

test "an agreement holds from its date until the next one's, in whichever order they're recorded" {
  agreements = [agreement("2026-07-01", 2), agreement("9999-12-31", 3), agreement("2026-01-01", 1)]
  expect in_force(agreements, date("2025-12-31")) == founding_terms
  expect in_force(agreements, date("2026-01-01")).limit_minutes == 1
  expect in_force(agreements, date("2026-06-30")).limit_minutes == 1
  expect in_force(agreements, date("2026-07-01")).limit_minutes == 2
  expect in_force(agreements, date("9999-12-30")).limit_minutes == 2
}

test "an agreement replaces one that was recorded before it for the same date" {
  agreements = [agreement("2026-01-01", 1), agreement("2026-01-01", 2)]
  expect in_force(agreements, date("2026-01-01")).limit_minutes == 2
}

expect in_force([], date("2026-01-01")) == founding_terms
