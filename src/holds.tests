test "an inventory is held if it's over the limit for any one of its totals" {
  (compared, baseline, vouched) = (each(9, 10), each(9, 10), each(9, 10))
  share = Share { missing: 1, compared, baseline, vouched }
  expect share.needs_review(Policy { grace: 1h, hold_percent: 10 })
    == [compared, baseline, vouched].has(9)
}
