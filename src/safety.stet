// The tests that `State.rules` makes of every change. Each compares the state before the change
// with the state after it, and looks only at the rows that changed. They call nothing that the
// routes use, so that one slip can't change both.
import server/saved_state { Tx }
import ./state { State }

fn link_count(state: State, file_id: Str) -> Int { state.links.count_by(it => it.file, file_id) }

// A file can't stop being attached while it has a link, and a link can't be made without attaching
// its file.
pub fn linked_files_stay_attached(before: State, after: State) -> Bool {
  files_are_right = after.files.all_changes(before.files, (id, old_file, new_file) => {
    is_new_upload = old_file is none and new_file?.status is some(:unattached)
    is_new_upload or new_file?.status is some(:attached) or link_count(after, id) == 0
  })

  files_are_right and after.links.all_changes(before.links, ((_, _, id), _, new_link) => {
    new_link is none or after.files.get(id)?.status is some(:attached)
  })
}

// A file that loses its last link is set aside in the same change.
pub fn abandoned_files_are_set_aside(before: State, after: State) -> Bool {
  after.links.all_changes(before.links, ((_, _, id), _, new_link) => {
    new_link is not none
      or link_count(after, id) > 0
      or after.files.get(id)?.status is some(:orphan(_))
  })
}

// Only the application that a link belongs to can make it or remove it.
pub fn links_belong_to_their_application(before: State, after: State, tx: Tx) -> Bool {
  after.links.all_changes(before.links, ((application, _, _), _, _) => application == tx.user_id)
}
