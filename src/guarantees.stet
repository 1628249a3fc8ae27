// What the rules in safety.stet add up to. Those look only at the rows that a change touches, and
// these are about all of the rows, so they're only proved and never run. `State.rules` requires
// them of every change.
import ./inventories { FindingKey, Finish, InventoryKey, PageKey, Report }
import ./links { Link, LinkKey }
import ./state { State }

pub spec fn latest(state: State, application: Text) -> Int {
  state.latest_inventory.row(application) else 0
}

// This is true of a new store, and every change keeps it true.
pub spec fn is_valid(state: State) -> Bool {
  files_match_links(state) and stamps_are_in_order(state) and only_finished_inventories_drop(state)
}

pub proof fn new_state_is_valid() { claim is_valid(State {}) }

// A file is attached exactly when it has a link, and has its contents unless it has been purged.
spec fn files_match_links(state: State) -> Bool {
  every id: Text {
    links.is_linked(state, id) == (state.files.row(id)?.status is some(:attached))
      and if state.files.row(id) is some(file) {
        (file.contents is none) == (file.status is :purged(_))
      }
  }
}

pub spec fn stamps_are_in_order(state: State) -> Bool {
  every key: LinkKey {
    if state.links.row(key) is some(link) {
      link.made_during <= link.confirmed_during <= latest(state, key.0)
    }
  }
}

// An inventory that has dropped a link was finished, though it may have been discarded since.
spec fn only_finished_inventories_drop(state: State) -> Bool {
  (every key: InventoryKey {
    if state.inventories.row(key) is some(inventory) {
      key.1 <= latest(state, key.0)
        and (inventory.finish is not none or inventory.status is not :held | :applying(_))
    }
  })
    and every key: FindingKey {
      if key.2 == Report.dropped.name and state.findings.row(key) is not none {
        key.1 <= latest(state, key.0)
          and if state.inventories.row((key.0, key.1)) is some(inventory) {
            inventory.finish is not none
          }
      }
    }
}

// The links that the application had when the inventory began, and still has.
pub spec fn compared_by(state: State, inventory: InventoryKey) -> SpecMap<LinkKey, Link> {
  state.links.contents()
    .filter((key, link) => key.0 == inventory.0 and link.made_during < inventory.1)
}

// The links that haven't been attached or listed since the inventory began.
pub spec fn missed_by(state: State, inventory: InventoryKey) -> SpecMap<LinkKey, Link> {
  state.links.contents()
    .filter((key, link) => key.0 == inventory.0 and link.confirmed_during < inventory.1)
}

// The store's counts stop at 2^50, which is far more links than fit in memory.
pub spec fn can_be_counted(state: State) -> Bool { state.links.contents().size() < 1 << 50 }

// The inventory is the latest, it has counted just those links, and it has dropped none yet.
pub spec fn is_just_finished(state: State, key: InventoryKey, finish: Finish) -> Bool {
  key.1 == latest(state, key.0)
    and finish.compared == compared_by(state, key).size()
    and finish.missing == missed_by(state, key).size()
    and every link: LinkKey {
      state.findings.row((key.0, key.1, Report.dropped.name, link.1, link.2)) is none
    }
}

// That's so of any inventory that this change finishes.
pub spec fn counts_truly(before: State, after: State) -> Bool {
  every key: InventoryKey {
    if before.inventories.row(key)?.finish is none
        and after.inventories.row(key)?.finish is some(finish) {
      is_just_finished(after, key, finish)
    }
  }
}

// No route makes a page count as arrived without reconciling it in the same change.
pub spec fn reconciles_new_pages(before: State, after: State) -> Bool {
  every key: PageKey {
    if before.pages.row(key) is none and after.pages.row(key) is not none {
      inventories.is_reconciled(after, key)
    }
  }
}

// If each of a map's keys is in exactly one of two parts, their sizes add up to its size.
pub proof fn sizes_add_up(
  whole: SpecMap<LinkKey, Link>,
  a: SpecMap<LinkKey, Link>,
  b: SpecMap<LinkKey, Link>,
) {
  require every key: LinkKey {
    whole.has(key) == (a.has(key) or b.has(key)) and not (a.has(key) and b.has(key))
  }

  claim whole.size() == a.size() + b.size()
  decreases whole.size()

  if whole.keys().first() is some(key) {
    sizes_add_up(whole.without(key), a.without(key), b.without(key))
  }
}
