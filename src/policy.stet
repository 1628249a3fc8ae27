// What the operator chooses, in the server's settings.
import settings

const default_grace = 720h  // 30 days

pub type Grace = Duration where it > 0s

// `grace` is how long an orphan is kept before it may be purged.
pub data Policy { grace: Grace }

pub fn Policy.from_settings() -> Policy {
  given_grace = settings.duration("GRACE") else default_grace
  if not (1s <= given_grace <= 24h * 36_500) {
    fail settings.invalid("GRACE", "it must be from 1s to 36500d")
  }

  Policy { grace: given_grace }
}

// The policy that main read.
pub fn current() -> Policy {
  given = settings.Given<Policy>.get()
  Policy { grace: given.grace }
}
