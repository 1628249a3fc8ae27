// The tests that `State.rules` makes of every change. Each compares the state before the change
// with the state after it, and looks only at the rows that changed. They call nothing that the
// routes use, so that one slip can't change both.
import server/saved_state { Tx }
import ./access { operator_role }
import ./files { File }
import ./inventories { Finish, InventoryKey, Report }
import ./links { LinkKey, Stamp }
import ./policy { Policy }
import ./state { State }
import ./waits { Loss }

fn has_links(state: State, file_id: Text) -> Bool {
  claim result == links.is_linked(state, file_id)

  state.links.count_by(it => it.file, file_id) > 0
}

// A file can't stop being attached while it has a link, and a link can't be made without attaching
// its file.
pub fn linked_files_stay_attached(before: State, after: State) -> Bool {
  files_are_right = after.files.all_changes(before.files, (id, old_file, new_file) => {
    is_new_upload = old_file is none and new_file?.status is some(:unattached)
    is_new_upload or new_file?.status is some(:attached) or not has_links(after, id)
  })

  files_are_right and after.links.all_changes(before.links, ((_, _, id), _, new_link) => {
    new_link is none or after.files.get(id)?.status is some(:attached)
  })
}

// A file that loses its last link is set aside in the same change.
pub fn abandoned_files_are_set_aside(before: State, after: State) -> Bool {
  after.links.all_changes(before.links, ((_, _, id), _, new_link) => {
    new_link is not none or has_links(after, id) or after.files.get(id)?.status is some(:orphan(_))
  })
}

// A file without a link could otherwise be left attached or unattached, and never be set aside, or
// be set aside though nobody had let go of it.
pub fn statuses_have_a_cause(before: State, after: State, tx: Tx) -> Bool {
  after.files.all_changes(before.files, (id, old_file, new_file) => {
    file = new_file else return true
    match (old_file?.status, file.status) {
      (_, :attached) => has_links(after, id)
      (none | some(:unattached), :unattached) | (some(:orphan(_)), :orphan(_)) => true
      (_, :unattached) => false
      (_, :orphan(_)) => has_links(before, id) or tx.role == operator_role
      (_, :purged(_)) => old_file?.status is some(:orphan(_) | :purged(_))
    }
  })
}

// Only the application that a link belongs to can make it or detach it. Otherwise, it can only be
// dropped by an accepted inventory of that application's which began after it was last confirmed,
// and which reports it.
pub fn links_belong_to_their_application(before: State, after: State, tx: Tx) -> Bool {
  // A request that touches an inventory isn't a detach, even though the application sent it.
  may_detach = after.inventories.all_changes(before.inventories, (_, _, _) => false)
  after.links.all_changes(before.links, (key, old_link, new_link) => {
    is_owner = key.0 == tx.user_id
    if new_link is not none { return is_owner }
    link = old_link else return true
    (is_owner and may_detach) or is_dropped_by_inventory(before, after, key, link.confirmed_during)
  })
}

// Whether an accepted inventory whose number is above the link's stamp reports it as dropped.
fn is_dropped_by_inventory(before: State, after: State, key: LinkKey, stamp: Int) -> Bool {
  claim result == any number: Int { number > stamp and reports_drop(before, after, key, number) }

  (application, record, file) = key
  later = before.inventories.all().under(application).after((application, stamp)).to_list()
  for at, ((_, number), inventory) in later {
    invariant every i in 0..at {
      later[i].0.1 <= stamp or not reports_drop(before, after, key, later[i].0.1)
    }

    if number > stamp
        and inventory.status is :applying(_)
        and after.findings.has((application, number, Report.dropped.name, record, file)) {
      return true
    }
  }

  false
}

spec fn reports_drop(before: State, after: State, key: LinkKey, number: Int) -> Bool {
  before.inventories.row((key.0, number))?.status is some(:applying(_))
    and after.findings.row((key.0, number, Report.dropped.name, key.1, key.2)) is not none
}

// An inventory reports a link as dropped only if it's accepted, it missed the link, and that goes.
pub fn only_missed_links_are_reported(before: State, after: State) -> Bool {
  after.findings.all_changes(
    before.findings,
    ((application, number, report, record, file), _, finding) => {
      if finding is none or report != Report.dropped.name { return true }
      link = before.links.get((application, record, file)) else return false
      before.inventories.get((application, number))?.status is some(:applying(_))
        and link.confirmed_during < number
        and not after.links.has((application, record, file))
    },
  )
}

// Each link that's reported as dropped protects its inventory for twice the grace period.
pub fn drops_protect_their_inventory(before: State, after: State, tx: Tx, policy: Policy) -> Bool {
  after.findings.all_changes(before.findings, ((application, number, report, _, _), _, finding) => {
    if finding is none or report != Report.dropped.name { return true }
    after.inventories.get((application, number))?.protected_until is some(until)
      and tx.now + policy.grace * 2 <= until
  })
}

// A protection is never shortened, and its inventory isn't discarded until it has ended.
pub fn protections_run_in_full(before: State, after: State, tx: Tx) -> Bool {
  after.inventories.all_changes(before.inventories, (_, old_inventory, new_inventory) => {
    inventory = new_inventory else return true
    until = inventory.protected_until else return old_inventory?.protected_until is none
    is_hidden_now = old_inventory?.discard_at is none and inventory.discard_at is not none
    (old_inventory?.protected_until else until) <= until and (not is_hidden_now or until <= tx.now)
  })
}

// An item stays in its report until the inventory is discarded. Only the reports other than
// `dropped` may go sooner, once it's in brief.
pub fn reports_stand(before: State, after: State) -> Bool {
  after.findings.all_changes(before.findings, ((application, number, report, _, _), _, finding) => {
    if finding is not none { return true }
    inventory = before.inventories.get((application, number)) else return false
    inventory.discard_at is not none
      or (inventory.brief is not none and report != Report.dropped.name)
  })
}

// An inventory is discarded or put in brief only as its own application begins another, and only if
// it has ended and isn't among the latest 30.
pub fn only_old_inventories_expire(before: State, after: State, tx: Tx) -> Bool {
  after.inventories.all_changes(
    before.inventories,
    ((application, number), old_inventory, new_inventory) => {
      inventory = new_inventory else return true
      is_hidden_now = old_inventory?.discard_at is none and inventory.discard_at is not none
      if not is_hidden_now and inventory.brief == old_inventory?.brief { return true }
      application == tx.user_id
        and latest(before, application) < latest(after, application)
        and i128(number) + 30 <= i128(latest(after, application))
        and inventory.status is not :open | :held | :applying(_)
    },
  )
}

// A file's row is never removed, and its contents change only when an operator purges an orphan
// whose grace period has ended.
pub fn only_approved_purges_delete(before: State, after: State, tx: Tx) -> Bool {
  after.files.all_changes(before.files, (_, old_file, new_file) => {
    was = old_file else return true
    file = new_file else return false
    is_purged_now = file.status is :purged(_) and was.status is not :purged(_)
    if file.contents == was.contents and not is_purged_now { return true }
    tx.role == operator_role and was.status is :orphan(orphan) and orphan.grace_ends <= tx.now
  })
}

// An application that's left with no link to a file has that loss stamped with its latest number.
pub fn losses_start_a_wait(before: State, after: State) -> Bool {
  after.links.all_changes(before.links, ((app, _, id), _, new_link) => {
    new_link is not none
      or has_own_link(after, app, id)
      or (after.files.get(id) is some(file)
        and file.losses.has(Loss { app, during: latest(after, app) }))
  })
}

fn has_own_link(state: State, application: Text, file_id: Text) -> Bool {
  state.links.all_with_key(it => it.file, file_id).under(application).count() > 0
}

// An orphan from data without waits has lost just its last link, as of the upgrade.
fn losses_of(state: State, file: File) -> List<Loss> {
  if file.losses.is_empty() and file.status is :orphan(orphan) and orphan.last_link is some(last) {
    during = state.latest_at_upgrade.get(last.app) else latest(state, last.app)
    return [Loss { app: last.app, during, is_from_upgrade: true }]
  }

  file.losses
}

// Until a file is purged, each of its losses stays, unless one that's stamped now replaces it.
pub fn losses_stand(before: State, after: State) -> Bool {
  files_keep_them = after.files.all_changes(before.files, (_, old_file, new_file) => {
    was = old_file else return true
    file = new_file else return false
    if file.status is :purged(_) { return true }
    kept = losses_of(after, file)
    losses_of(before, was).all(loss => {
      kept.has(loss) or kept.has(Loss { app: loss.app, during: latest(after, loss.app) })
    })
  })

  files_keep_them
    and after.latest_at_upgrade.all_changes(
      before.latest_at_upgrade,
      (application, was, number) => was is none and number == latest(before, application),
    )
}

fn has_accepted_after(state: State, application: Text, stamp: Int) -> Bool {
  state.last_accepted.get(application) is some(accepted) and stamp < accepted.number
}

// `last_accepted` names only an accepted inventory, and never goes back. It follows each
// acceptance.
pub fn acceptances_are_noted(before: State, after: State) -> Bool {
  only_those = after.last_accepted.all_changes(
    before.last_accepted,
    (application, old_accepted, new_accepted) => {
      accepted = new_accepted else return false
      inventory = after.inventories.get((application, accepted.number)) else return false
      inventory.status is :applying(_) | :applied
        and inventory.begun_at == accepted.begun_at
        and (old_accepted is none or (old_accepted is some(was) and was.number < accepted.number))
    },
  )

  only_those
    and after.inventories.all_changes(
      before.inventories,
      ((application, number), old_inventory, new_inventory) => {
        new_inventory?.status is not some(:applying(_))
          or old_inventory?.status is some(:applying(_))
          or (after.last_accepted.get(application) is some(accepted) and number <= accepted.number)
      },
    )
}

// A purge names each application that hasn't had an inventory accepted since its loss, and no
// other.
pub fn purges_record_their_waits(before: State, after: State) -> Bool {
  after.files.all_changes(before.files, (_, old_file, new_file) => {
    some(:purged(purge)) = new_file?.status else return true
    was = old_file else return false
    losses = losses_of(before, was)
    (losses.all(loss => {
      has_accepted_after(before, loss.app, loss.during) or purge.unconfirmed_by.has(loss.app)
    }))
      and purge.unconfirmed_by.all(app => {
        losses.any(loss => loss.app == app and not has_accepted_after(before, app, loss.during))
      })
  })
}

// A purged file never changes again. A file gets its contents when it's uploaded, and loses them
// exactly when it's purged.
pub fn purges_are_final(before: State, after: State) -> Bool {
  after.files.all_changes(before.files, (_, old_file, new_file) => {
    file = new_file else return false
    was = old_file else return file.contents is not none
    if was.status is :purged(_) { return false }
    if file.status is :purged(_) { file.contents is none } else { file.contents == was.contents }
  })
}

// A user may see the files that are in their name, so that's never anyone's but the uploader's.
pub fn files_keep_their_uploader(before: State, after: State, tx: Tx) -> Bool {
  after.files.all_changes(before.files, (_, old_file, new_file) => {
    file = new_file else return true
    file.uploaded_by == (old_file?.uploaded_by else tx.user_id)
  })
}

// A grace period starts when its file is set aside, is as long as the policy says, and is never
// cut short.
pub fn grace_periods_run_in_full(before: State, after: State, tx: Tx, policy: Policy) -> Bool {
  after.files.all_changes(before.files, (_, old_file, new_file) => {
    some(:orphan(orphan)) = new_file?.status else return true
    if old_file?.status is some(:orphan(was)) { return was.grace_ends <= orphan.grace_ends }
    orphan.since == tx.now
      and tx.now < orphan.grace_ends
      and orphan.grace_ends == tx.now + policy.grace
  })
}

fn latest(state: State, application: Str) -> Int { state.latest_inventory.get(application) else 0 }

// A link is stamped with its application's latest number, and a new inventory's number is higher
// than any before it. So an inventory whose number is above a link's stamp began after that stamp.
pub fn stamps_tell_the_order(before: State, after: State) -> Bool {
  links_are_stamped = after.links.all_changes(
    before.links,
    ((application, _, _), old_link, new_link) => {
      link = new_link else return true
      link.confirmed_during == latest(after, application)
        and link.made_during == (old_link?.made_during else link.confirmed_during)
    },
  )

  numbers_rise = after.latest_inventory.all_changes(
    before.latest_inventory,
    (application, _, _) => { latest(before, application) < latest(after, application) },
  )

  new_are_latest = after.inventories.all_changes(
    before.inventories,
    ((application, number), old_inventory, _) => {
      old_inventory is not none
        or latest(before, application) < number == latest(after, application)
    },
  )

  links_are_stamped and numbers_rise and new_are_latest
}

// An inventory is held or accepted only from open, with every page there, or accepted from held.
pub fn only_complete_inventories_count(before: State, after: State) -> Bool {
  after.inventories.all_changes(before.inventories, (key, old_inventory, new_inventory) => {
    inventory = new_inventory else return true
    match (old_inventory?.status, inventory.status) {
      (some(:open), :held | :applying(_)) =>
        inventory.finish is some(finish) and has_pages(before, key, finish.pages)
      (some(:held), :held | :applying(_)) | (some(:applying(_)), :applying(_)) => true
      (_, :held | :applying(_)) => false
      (none | some(:open), :open) => true
      (_, :open) => false
      (_, :abandoned | :rejected | :superseded | :applied) => true
    }
  })
}

fn has_pages(state: State, key: InventoryKey, pages: Int) -> Bool {
  (application, number) = key
  state.pages.count_under(key) == pages
    and every page in 1..=pages { state.pages.has((application, number, page)) }
}

// Nobody else can begin or finish an inventory in an application's name, and nothing but a review
// or a newer inventory takes one out of the operators' queue. An inventory that has ended stays so.
pub fn inventories_move_in_order(before: State, after: State, tx: Tx) -> Bool {
  after.inventories.all_changes(
    before.inventories,
    ((application, _), old_inventory, new_inventory) => {
      is_owner = application == tx.user_id
      was = old_inventory else return is_owner
      inventory = new_inventory else return was.discard_at is not none
      is_hidden_now = was.discard_at is none and inventory.discard_at is not none
      if is_hidden_now and inventory.status is :open | :held | :applying(_) { return false }
      match (was.status, inventory.status) {
        (:open, :abandoned | :held | :applying(_)) | (:held, :superseded) => is_owner
        (:held, :applying(_) | :rejected) => tx.role == operator_role
        (:applying(_), :applying(_) | :applied) => true
        (old_status, new_status) => old_status == new_status
      }
    },
  )
}

// Only its application adds a page to an inventory, while that's open. The page is never replaced,
// and stays until the inventory is discarded or kept in brief.
pub fn pages_stand(before: State, after: State, tx: Tx) -> Bool {
  after.pages.all_changes(before.pages, ((application, number, _), old_page, new_page) => {
    inventory = before.inventories.get((application, number)) else return false
    if new_page is none {
      return inventory.discard_at is not none or inventory.brief is not none
    }

    old_page is none and application == tx.user_id and inventory.status is :open
  })
}

// An inventory's counts are taken from the links as it's finished, and never change after that. So
// what an operator approves is what was counted.
pub fn counts_come_from_the_links(before: State, after: State, policy: Policy) -> Bool {
  after.inventories.all_changes(
    before.inventories,
    ((application, number), old_inventory, new_inventory) => {
      inventory = new_inventory else return true
      if old_inventory?.finish is not none { return inventory.finish == old_inventory?.finish }
      finish = inventory.finish else return true
      number == latest(after, application)
        and finish.hold_percent == policy.hold_percent
        and has_true_counts(after, application, number, finish)
    },
  )
}

fn has_true_counts(state: State, application: Text, number: Int, finish: Finish) -> Bool {
  claim result == links.is_tally(state, application, number, finish.compared, finish.missing)

  total = count_owned(state, application)
  made = count_stamped(state, (application, number, true))
  confirmed = count_stamped(state, (application, number, false))
  finish.compared == total - made and finish.missing == total - made - confirmed
}

fn count_owned(state: State, application: Text) -> Int {
  claim result == min(links.owned_by(state, application).size(), 1 << 50)

  state.links.all().under(application).count()
}

fn count_stamped(state: State, stamp: Stamp) -> Int {
  claim result == min(links.stamped(state, stamp).size(), 1 << 50)

  state.links.count_by(it => it.stamp, stamp)
}

// An inventory's baseline is the number of links that its application has as it begins, unless the
// inventory before it wasn't accepted, and that one's is smaller. It never changes.
pub fn baselines_wait_for_acceptance(before: State, after: State) -> Bool {
  after.inventories.all_changes(
    before.inventories,
    ((application, _), old_inventory, new_inventory) => {
      inventory = new_inventory else return true
      if old_inventory is some(was) { return inventory.baseline == was.baseline }
      previous = before.inventories.get((application, latest(before, application)))
      match previous?.status {
        none | some(:applying(_) | :applied) =>
          inventory.baseline == count_owned(before, application)
        some(:open | :abandoned | :held | :rejected | :superseded) => previous is some(last)
          and inventory.baseline == min(last.baseline, count_owned(before, application))
      }
    },
  )
}

// An inventory is accepted without an operator only if its missing links are within the policy's
// limit, as a share of those that it was compared with, of those vouched for, and of its baseline.
pub fn suspicious_inventories_wait(before: State, after: State, tx: Tx, policy: Policy) -> Bool {
  after.inventories.all_changes(before.inventories, (_, old_inventory, new_inventory) => {
    inventory = new_inventory else return true
    if inventory.status is not :applying(_) or old_inventory?.status is some(:applying(_)) {
      return true
    }

    if old_inventory?.status is some(:held) { return tx.role == operator_role }
    inventory.finish is some(finish)
      and i128(finish.missing) * 100 <= i128(finish.compared) * i128(policy.hold_percent)
      and finish.vouched is some(vouched)
      and i128(finish.missing) * 100 <= i128(vouched) * i128(policy.hold_percent)
      and i128(finish.missing) * 100 <= i128(inventory.baseline) * i128(policy.hold_percent)
  })
}
