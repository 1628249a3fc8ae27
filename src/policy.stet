// What the operator chooses, in the server's settings.
import settings

const default_grace = 720h  // 30 days
const default_hold_percent = 10

pub type Grace = Duration where it > 0s
pub type HoldPercent = Int where 0 <= it <= 99

// `grace` is how long an orphan is kept before it may be purged. An inventory is held for review if
// it would drop more than `hold_percent` of its application's links.
pub data Policy { grace: Grace, hold_percent: HoldPercent }

pub fn Policy.from_settings() -> Policy {
  given_grace = settings.duration("GRACE") else default_grace
  if not (1s <= given_grace <= 24h * 36_500) {
    fail settings.invalid("GRACE", "it must be from 1s to 36500d")
  }

  hold_percent = settings.int("HOLD_PERCENT", 0, 99) else default_hold_percent
  Policy { grace: given_grace, hold_percent }
}

// The policy that main read. Call this inside a change, so that a proof knows that the change and
// the store's rules have the same one.
pub fn current() -> Policy {
  given = settings.Given<Policy>.get()
  Policy { grace: given.grace, hold_percent: given.hold_percent }
}

// Whether that's too many links to drop out of this total. holds.stet says which totals are tried.
pub fn Policy.is_suspicious(self, missing: Size, total: Size) -> Bool {
  claim result == (missing > total * @hold_percent / 100)

  // Whatever the setting, an inventory that would wipe out an application's links is held, and one
  // that would drop nothing isn't.
  claim if missing == total and total > 0 { result }
  claim if missing == 0 { not result }

  missing * 100 > total * @hold_percent
}
