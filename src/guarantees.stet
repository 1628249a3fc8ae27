// What the rules in safety.stet add up to. Those look only at the rows that a change touches, and
// these are about all of the rows, so they're only proved and never run. `State.rules` requires
// them of every change.
import ./inventories { Finish, InventoryKey }
import ./links { Link, LinkKey }
import ./state { State }

pub spec fn latest(state: State, application: Text) -> Int {
  state.latest_inventory.row(application) else 0
}

// This is true of a new store, and every change keeps it true.
pub spec fn is_valid(state: State) -> Bool {
  files_match_links(state) and stamps_are_in_order(state)
}

pub proof fn new_state_is_valid() { claim is_valid(State {}) }

// A file is attached exactly when it has a link, and has its contents unless it has been purged.
spec fn files_match_links(state: State) -> Bool {
  every id: Text {
    links.is_linked(state, id) == (state.files.row(id)?.status is some(:attached))
      and if state.files.row(id) is some(file) {
        (file.contents is none) == (file.status is :purged(_))
      }
  }
}

pub spec fn stamps_are_in_order(state: State) -> Bool {
  every key: LinkKey {
    if state.links.row(key) is some(link) {
      link.made_during <= link.confirmed_during <= latest(state, key.0)
    }
  }
}

// The links that the application had when the inventory began, and still has.
pub spec fn compared_by(state: State, inventory: InventoryKey) -> SpecMap<LinkKey, Link> {
  state.links.contents()
    .filter((key, link) => key.0 == inventory.0 and link.made_during < inventory.1)
}

// The links that haven't been attached or listed since the inventory began.
pub spec fn missed_by(state: State, inventory: InventoryKey) -> SpecMap<LinkKey, Link> {
  state.links.contents()
    .filter((key, link) => key.0 == inventory.0 and link.confirmed_during < inventory.1)
}

// The store's counts stop at 2^50, which is far more links than fit in memory.
pub spec fn can_be_counted(state: State) -> Bool { state.links.contents().size() < 1 << 50 }

pub spec fn are_true_counts(state: State, key: InventoryKey, finish: Finish) -> Bool {
  finish.compared == compared_by(state, key).size()
    and finish.missing == missed_by(state, key).size()
}

// An inventory that this change finishes has counted just those links.
pub spec fn counts_truly(before: State, after: State) -> Bool {
  every key: InventoryKey {
    if before.inventories.row(key)?.finish is none
        and after.inventories.row(key)?.finish is some(finish) {
      are_true_counts(after, key, finish)
    }
  }
}

// If each of a map's keys is in exactly one of two parts, their sizes add up to its size.
pub proof fn sizes_add_up(
  whole: SpecMap<LinkKey, Link>,
  a: SpecMap<LinkKey, Link>,
  b: SpecMap<LinkKey, Link>,
) {
  require every key: LinkKey {
    whole.has(key) == (a.has(key) or b.has(key)) and not (a.has(key) and b.has(key))
  }

  claim whole.size() == a.size() + b.size()
  decreases whole.size()

  if whole.keys().first() is some(key) {
    sizes_add_up(whole.without(key), a.without(key), b.without(key))
  }
}
