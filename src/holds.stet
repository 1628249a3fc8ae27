// Why an inventory is held for review.
//
// An inventory's `missing` links are those that it would drop. It's held if they're too large a
// share of its application's links. But a broken export also adds links, since each page adopts
// what it lists, and those would make the share look small. So the share is taken of three totals,
// and has to be within the limit for each:
//
// - `compared` is the links that the application had when the inventory began, and still has. An
//   inventory can't help itself with the links that it adopts, or that are attached meanwhile.
// - `baseline` is the number of links that the application had when the inventory began, but it
//   rises only after an accepted inventory. A broken export can't help itself by being sent again.
// - `vouched` is `compared` without the links that are there only because of inventories that
//   weren't accepted. A baseline doesn't say which links it counted, so without this total, those
//   could stand in for real ones that have since been detached or dropped.
import ./inventories
import ./links { Tally }
import ./policy { Policy }
import ./state { State }
import ./vouching

pub data Share { missing: Size, compared: Size, baseline: Size, vouched: Size }

pub fn Share.needs_review(self, policy: Policy) -> Bool {
  policy.is_suspicious(@missing, @compared)
    or policy.is_suspicious(@missing, @baseline)
    or policy.is_suspicious(@missing, @vouched)
}

// The baseline of the inventory that the application is about to begin.
pub fn next_baseline(state: State, application: Text) -> Size {
  owned = links.count_owned(state, application)
  previous = inventories.latest_number(state, application)
  if state.inventories.get((application, previous)) is some(inventory)
      and inventory.status is not :applying(_) | :applied {
    return min(owned, inventory.baseline)
  }

  owned
}

// Counts the links for the application's latest inventory, as that's finished.
pub fn count_share(state: State, application: Text, latest: Int, baseline: Size) -> Share {
  Tally { compared, missing } = links.tally(state, application, latest)

  // `vouching.count` has every link from data without backings, even one that was made after
  // this inventory began, and so isn't among those compared.
  vouched = min(compared, vouching.count(state, application))
  Share { missing, compared, baseline, vouched }
}
