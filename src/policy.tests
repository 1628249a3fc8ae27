fn holding(hold_percent: HoldPercent) -> Policy { Policy { grace: 1h, hold_percent } }

expect not holding(10).is_suspicious(missing: 10, compared: 100)
expect holding(10).is_suspicious(missing: 11, compared: 100)
expect holding(10).is_suspicious(missing: 1, compared: 9)
expect holding(0).is_suspicious(missing: 1, compared: 1_000_000)
expect holding(99).is_suspicious(missing: 1, compared: 1)
expect not holding(0).is_suspicious(missing: 0, compared: 0)
