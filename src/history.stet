// What holds over any number of changes. `State.rules` requires `may_follow` and `keeps_waits` of
// each change. Both are transitive, so they hold between any state and any later one. The lemmas go
// on from there.
import ./files { Purge }
import ./guarantees { latest, missed_by }
import ./inventories { Finding, FindingKey, Finish, InventoryKey, Reference, Report }
import ./links { Link, LinkKey }
import ./state { State }

spec fn misses(state: State, number: Int, key: LinkKey) -> Bool {
  state.links.row(key) is some(link) and link.confirmed_during < number
}

// Whether the inventory with this number, of the link's application, reports the link as dropped.
spec fn has_dropped(state: State, number: Int, key: LinkKey) -> Bool {
  state.findings.row((key.0, number, Report.dropped.name, key.1, key.2)) is not none
}

// Once an inventory has begun, it never comes to miss another link, and it drops only those that it
// missed.
pub spec fn may_follow(earlier: State, later: State) -> Bool {
  (every application: Text { latest(earlier, application) <= latest(later, application) })
    and every key: LinkKey {
      every number: Int {
        number > latest(earlier, key.0)
          or misses(earlier, number, key)
          or (not misses(later, number, key)
            and (has_dropped(earlier, number, key) or not has_dropped(later, number, key)))
      }
    }
}

pub proof fn may_follow_is_transitive(first: State, second: State, third: State) {
  require may_follow(first, second), may_follow(second, third)

  claim may_follow(first, third)
}

// Attaching a link confirms it. An inventory that had begun by then never drops it.
pub proof fn confirmed_links_are_spared(confirmed: State, later: State, number: Int, key: LinkKey) {
  require links.is_confirmed(confirmed, key), number <= latest(confirmed, key.0)
  require may_follow(confirmed, later)

  claim not misses(later, number, key)
  claim has_dropped(confirmed, number, key) or not has_dropped(later, number, key)
}

// Nor does it ever drop a link that's named in one of its own pages, or a later inventory's.
pub proof fn listed_links_are_spared(
  listed: State,
  later: State,
  application: Text,
  number: Int,
  reference: Reference,
) {
  require inventories.is_accounted_for(listed, application, latest(listed, application), reference)
  require guarantees.is_valid(listed),
    number <= latest(listed, application),
    may_follow(listed, later)

  spec key = (application, reference.record, reference.file)
  claim not misses(later, number, key)
  claim has_dropped(listed, number, key) or not has_dropped(later, number, key)
}

spec fn dropped_by(state: State, inventory: InventoryKey) -> SpecMap<FindingKey, Finding> {
  state.findings.contents().filter((key, _) => {
    key.0 == inventory.0 and key.1 == inventory.1 and key.2 == Report.dropped.name
  })
}

// However long it's held, and whatever happens meanwhile, an inventory drops no more links than it
// counted as missing.
pub proof fn drops_no_more_than_counted(
  finished: State,
  later: State,
  key: InventoryKey,
  finish: Finish,
) {
  require guarantees.is_just_finished(finished, key, finish), may_follow(finished, later)

  claim dropped_by(later, key).size() <= finish.missing

  // Each link in the report was dropped since the finish, so it was missed then.
  prove every finding: FindingKey {
    if dropped_by(later, key).has(finding) {
      missed_by(finished, key).has((key.0, finding.3, finding.4))
    }
  }

  has_no_more_findings(dropped_by(later, key), missed_by(finished, key), key)
}

// Each finding in one report is about a different link, so there are no more of them than links.
proof fn has_no_more_findings(
  report: SpecMap<FindingKey, Finding>,
  missed: SpecMap<LinkKey, Link>,
  inventory: InventoryKey,
) {
  require every key: FindingKey {
    if report.has(key) {
      key.0 == inventory.0
        and key.1 == inventory.1
        and key.2 == Report.dropped.name
        and missed.has((key.0, key.3, key.4))
    }
  }

  claim report.size() <= missed.size()
  decreases report.size()

  if report.keys().first() is some(key) {
    has_no_more_findings(report.without(key), missed.without((key.0, key.3, key.4)), inventory)
  }
}

spec fn has_accepted_after(state: State, application: Text, number: Int) -> Bool {
  state.last_accepted.row(application) is some(accepted) and number < accepted.number
}

// The application had a link to the file at some time since its inventory `number` began, and the
// store hasn't forgotten that. It still has one, or the file has its loss, or the purge either had
// its word or says that it didn't.
spec fn is_remembered(state: State, application: Text, id: Text, number: Int) -> Bool {
  state.files.row(id) is some(file)
    and if file.status is :purged(purge) {
      has_accepted_after(state, application, number) or purge.unconfirmed_by.has(application)
    } else {
      links.is_linked_by(state, application, id)
        or any loss in file.losses { loss.app == application and number <= loss.during }
    }
}

pub spec fn keeps_waits(earlier: State, later: State) -> Bool {
  every application: Text {
    latest(earlier, application) <= latest(later, application) and every id: Text {
      every number: Int {
        number > latest(earlier, application)
          or not is_remembered(earlier, application, id, number)
          or is_remembered(later, application, id, number)
      }
    }
  }
}

pub proof fn keeps_waits_is_transitive(first: State, second: State, third: State) {
  require keeps_waits(first, second), keeps_waits(second, third)

  claim keeps_waits(first, third)
}

// Take any moment at which an application had a link to a file. By the time that the file is
// purged, an inventory of that application's that began after that moment has been accepted. Or
// else the purge says that it went without that application.
pub proof fn purges_have_a_second_word(linked: State, purged: State, key: LinkKey, purge: Purge) {
  require guarantees.is_valid(linked), linked.links.row(key) is not none
  require keeps_waits(linked, purged), purged.files.row(key.2)?.status == some(:purged(purge))

  claim has_accepted_after(purged, key.0, latest(linked, key.0)) or purge.unconfirmed_by.has(key.0)
}
