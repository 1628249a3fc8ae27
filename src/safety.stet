// The tests that `State.rules` makes of every change. Each compares the state before the change
// with the state after it, and looks only at the rows that changed. They call nothing that the
// routes use, so that one slip can't change both.
import server/saved_state { Tx }
import ./access { operator_role }
import ./state { State }

fn link_count(state: State, file_id: Str) -> Int { state.links.count_by(it => it.file, file_id) }

// A file can't stop being attached while it has a link, and a link can't be made without attaching
// its file.
pub fn linked_files_stay_attached(before: State, after: State) -> Bool {
  files_are_right = after.files.all_changes(before.files, (id, old_file, new_file) => {
    is_new_upload = old_file is none and new_file?.status is some(:unattached)
    is_new_upload or new_file?.status is some(:attached) or link_count(after, id) == 0
  })

  files_are_right and after.links.all_changes(before.links, ((_, _, id), _, new_link) => {
    new_link is none or after.files.get(id)?.status is some(:attached)
  })
}

// A file that loses its last link is set aside in the same change.
pub fn abandoned_files_are_set_aside(before: State, after: State) -> Bool {
  after.links.all_changes(before.links, ((_, _, id), _, new_link) => {
    new_link is not none
      or link_count(after, id) > 0
      or after.files.get(id)?.status is some(:orphan(_))
  })
}

// Only the application that a link belongs to can make it or detach it. Otherwise, it can only be
// dropped by an accepted inventory of that application's which began after it was last confirmed.
pub fn links_belong_to_their_application(before: State, after: State, tx: Tx) -> Bool {
  // A request that touches an inventory isn't a detach, even though the application sent it.
  may_detach = after.inventories.all_changes(before.inventories, (_, _, _) => false)
  after.links.all_changes(before.links, ((application, _, _), old_link, new_link) => {
    is_owner = application == tx.user_id
    if new_link is not none { return is_owner }
    link = old_link else return true
    (is_owner and may_detach)
      or is_applying_after(before, after, application, link.confirmed_during)
  })
}

// Whether this change moves on an accepted inventory of the application's with a later number.
fn is_applying_after(before: State, after: State, application: Str, stamp: Int) -> Bool {
  not after.inventories.all_changes(before.inventories, ((owner, number), old_inventory, _) => {
    not (owner == application and number > stamp and old_inventory?.status is some(:applying(_)))
  })
}

// A file's row is never removed, and its contents change only when an operator purges an orphan
// whose grace period has ended.
pub fn only_approved_purges_delete(before: State, after: State, tx: Tx) -> Bool {
  after.files.all_changes(before.files, (_, old_file, new_file) => {
    was = old_file else return true
    file = new_file else return false
    is_purged_now = file.status is :purged(_) and was.status is not :purged(_)
    if file.contents == was.contents and not is_purged_now { return true }
    tx.role == operator_role and was.status is :orphan(orphan) and orphan.grace_ends <= tx.now
  })
}

// A grace period starts when its file is set aside, and is never cut short.
pub fn grace_periods_run_in_full(before: State, after: State, tx: Tx) -> Bool {
  after.files.all_changes(before.files, (_, old_file, new_file) => {
    some(:orphan(orphan)) = new_file?.status else return true
    if old_file?.status is some(:orphan(was)) { return was.grace_ends <= orphan.grace_ends }
    orphan.since == tx.now and tx.now < orphan.grace_ends
  })
}
