// Links, each of which says that one of an application's records uses a file.
import error
import server/saved_state { Tx }
import server/store
import ./files { File, LastLink }
import ./guarantees
import ./inventories
import ./policy { Grace }
import ./state { State }
import ./vouching { Backing, Mention }
import ./waits { Loss }

// An application's own name for one of its records.
pub type RecordId = Text where 1 <= it.size <= 255

pub type LinkKey = (Text, Text, Text)  // the application, its record and the file's id

// `made_during` is the number of the application's latest inventory when the link was made, and
// `confirmed_during`, its stamp, is that number when the link was last attached or listed.
pub data Link {
  attached_at: Moment,
  made_during: Int,
  confirmed_during: Int,
  backing: Backing? = none,  // A link from data without backings may have none (upgrades.stet).
}

// The application, `confirmed_during`, and whether the link was also made then.
pub type Stamp = (Text, Int, Bool)
pub data LinkIndexes { file: store.Index<Text>, stamp: store.Index<Stamp> }

pub LinkIndexes is store.Indexes<LinkKey, Link> {
  fn add_keys(edit self, key: LinkKey, link: Link) {
    (application, _, file_id) = key
    @file.add(file_id)
    @stamp.add((application, link.confirmed_during, link.made_during == link.confirmed_during))
  }
}

// The link is there, with its application's latest number, and its file is attached.
pub spec fn is_confirmed(state: State, key: LinkKey) -> Bool {
  state.links.row(key) is some(link)
    and link.confirmed_during == (state.latest_inventory.row(key.0) else 0)
    and state.files.row(key.2)?.status is some(:attached)
}

// All that differs is that some of the application's links are confirmed, and files are attached.
pub spec fn only_confirms(before: State, after: State, application: Text) -> Bool {
  (every key: LinkKey {
    identical(after.links.row(key), before.links.row(key))
      or (key.0 == application
        and is_confirmed(after, key)
        and after.links.row(key)?.made_during
          == some(before.links.row(key)?.made_during else after.latest_inventory.row(key.0) else 0))
  })
    and every id: Text {
      identical(after.files.row(id), before.files.row(id))
        or (before.files.row(id) is some(was)
          and was.status is not :purged(_)
          and after.files.row(id) is some(file)
          and file.status is :attached
          and file.contents == was.contents
          and file.uploaded_by == was.uploaded_by
          and waits.are_losses(before, was, file.losses)
          and is_linked(after, id))
    }
}

// Makes the link, which rescues an orphan, or confirms it if it's already there. Either way, no
// inventory that has already begun can drop it. Returns whether it's new.
pub fn attach(edit state: State, tx: Tx, key: LinkKey, how: Mention) -> Bool {
  claim if succeeds { is_confirmed(state, key) }

  (application, _, file_id) = key
  var file = error.found(state.files.get(file_id))
  if file.status is :purged(_) { fail files.gone() }
  if file.status is not :attached {
    if file.status is :orphan(_) { waits.count_orphan(edit state, file, -1) }
    file.losses = waits.losses(state, file)
    file.status = :attached
    state.files.put(file_id, file)
  }

  latest = inventories.latest_number(state, application)
  was = state.links.get(key)
  link = Link {
    attached_at: was?.attached_at else tx.now,
    made_during: was?.made_during else latest,
    confirmed_during: latest,
    backing: vouching.next_backing(state, application, was, how),
  }

  vouching.regroup(edit state, application, before: was, after: link)
  state.links.put(key, link)
  was is none
}

// Removes one of the caller's links.
pub fn detach(edit state: State, tx: Tx, record: RecordId, file_id: Str, grace: Grace) {
  key: LinkKey = (tx.user_id, record, file_id)
  if not state.links.has(key) { fail error.not_found() }
  remove(edit state, tx, key, grace, inventory: none)
}

// This looks at the links themselves, so a claim that uses it doesn't rely on their index.
pub spec fn is_linked(state: State, file_id: Text) -> Bool {
  any key: LinkKey { key.2 == file_id and state.links.row(key) is not none }
}

pub spec fn is_linked_by(state: State, application: Text, file_id: Text) -> Bool {
  any key: LinkKey {
    key.0 == application and key.2 == file_id and state.links.row(key) is not none
  }
}

pub fn has_links(state: State, file_id: Text) -> Bool {
  claim result == is_linked(state, file_id)

  state.links.count_by(it => it.file, file_id) > 0
}

// A proof doesn't know what `under` leaves of a walk by an index key, so this tests the key too.
pub fn has_own_link(state: State, application: Text, id: Text) -> Bool {
  claim if result { is_linked_by(state, application, id) }

  keys = state.links.all_with_key(it => it.file, id).under(application).limit(1).keys()
  keys.first() is some(key) and key.0 == application
}

// The file has just begun its grace period, and still has its contents.
pub spec fn is_set_aside(before: File?, after: File?, now: Moment, grace: Grace) -> Bool {
  before is some(was)
    and was.status is :unattached | :attached
    and after is some(file)
    and file.contents == was.contents
    and file.uploaded_by == was.uploaded_by
    and file.status is :orphan(orphan)
    and orphan.since == now
    and now < orphan.grace_ends
    and orphan.grace_ends == now + grace
}

// The file is still attached, with the same contents and uploader.
pub spec fn is_still_attached(before: File?, after: File?) -> Bool {
  before is some(was)
    and was.status is :attached
    and after is some(file)
    and file.status is :attached
    and file.contents == was.contents
    and file.uploaded_by == was.uploaded_by
}

// The file has the losses that it had, except that this application's may be stamped now. It is, if
// the application has just lost the last of its links.
pub spec fn notes_loss(before: State, after: State, application: Text, id: Text) -> Bool {
  now = Loss { app: application, during: guarantees.latest(before, application) }
  (identical(after.files.row(id), before.files.row(id))
      and (is_linked_by(after, application, id) or not is_linked_by(before, application, id)))
    or (before.files.row(id) is some(was)
      and was.status is :attached
      and after.files.row(id) is some(file)
      and file.losses.has(now)
      and every loss in was.losses { loss.app == application or file.losses.has(loss) })
}

// The file has been set aside if it has lost its last link. Otherwise only its losses may differ.
pub spec fn follows_removal(
  before: State,
  after: State,
  id: Text,
  now: Moment,
  grace: Grace,
) -> Bool {
  if is_linked(before, id) and not is_linked(after, id) {
    is_set_aside(before.files.row(id), after.files.row(id), now, grace)
  } else {
    identical(after.files.row(id), before.files.row(id))
      or (is_still_attached(before.files.row(id), after.files.row(id)) and is_linked(after, id))
  }
}

// Removes the link. Its file waits on the application if that was the last of its own, and is set
// aside if it was the last of all.
pub fn remove(edit state: State, tx: Tx, key: LinkKey, grace: Grace, inventory: Int?) {
  proved require state.links.row(key) is not none

  claim state.links.row(key) is none and state.links.differs_only_at(old state.links, key)
  claim every id: Text { follows_removal(old state, state, id, tx.now, grace) }
  claim every id: Text { notes_loss(old state, state, key.0, id) }
  claim is_linked(state, key.2) or state.files.row(key.2)?.status is some(:orphan(_))

  (app, record, file_id) = key
  link = state.links.get(key) else panic("the link is there")
  vouching.regroup(edit state, app, before: link, after: none)
  state.links.remove(key)
  if has_own_link(state, app, file_id) { return }
  waits.note_loss(edit state, app, file_id)
  if not has_links(state, file_id) {
    files.set_aside(edit state, tx, file_id, grace, LastLink { app, record, inventory })
  }
}

// The applications that have links. This reads only the first link of each.
pub fn owners(state: State) -> List<Text> {
  var names = List<Text>()
  loop {
    rest = if names.last() is some(name) {
      state.links.all().after(name)
    } else {
      state.links.all()
    }

    (application, _, _) = rest.limit(1).keys().first() else return names
    names.push(application)
  }
}

pub type Walk = store.Iter<LinkKey, Link, store.InMemory, store.ByIndex<Stamp>>

// The application's links that haven't been attached or listed since inventory `number` began.
pub fn unconfirmed(state: State, application: Str, number: Int) -> Walk {
  state.links.all_by(it => it.stamp).under(application).before((application, number))
}

// `compared` counts the links that are left of those that an application had when its latest
// inventory began, and `missing` those of them that haven't been attached or listed since.
pub data Tally { compared: Size, missing: Size }

// A proof knows what the count of one index key means, but not that of a range such as
// `unconfirmed`. So this takes away the links that have the latest stamp.
pub fn tally(state: State, application: Text, latest: Int) -> Tally {
  spec is_sound = latest == guarantees.latest(state, application)
    and guarantees.stamps_are_in_order(state)
    and guarantees.can_be_counted(state)
  spec older = guarantees.compared_by(state, (application, latest))
  spec missed = guarantees.missed_by(state, (application, latest))
  claim is_tally(state, application, latest, result.compared, result.missing)
  claim if is_sound {
    result.compared == older.size() and result.missing == missed.size()
  }

  total = count_owned(state, application)
  compared = total - count_stamped(state, (application, latest, true))
  missing = compared - count_stamped(state, (application, latest, false))

  spec own = owned_by(state, application)
  prove if is_sound { compared == older.size() and missing == missed.size() } by {
    guarantees.sizes_add_up(own, older, stamped(state, (application, latest, true)))
    guarantees.sizes_add_up(older, missed, stamped(state, (application, latest, false)))
  }

  Tally { compared, missing }
}

// What the subtraction gives for any rows at all, which is what the store's rules check.
pub spec fn is_tally(
  state: State,
  application: Text,
  latest: Int,
  compared: Int,
  missing: Int,
) -> Bool {
  total = min(owned_by(state, application).size(), 1 << 50)
  compared == total - min(stamped(state, (application, latest, true)).size(), 1 << 50)
    and missing == compared - min(stamped(state, (application, latest, false)).size(), 1 << 50)
}

pub spec fn owned_by(state: State, application: Text) -> SpecMap<LinkKey, Link> {
  state.links.contents().filter((key, _) => key.0 == application)
}

pub spec fn stamped(state: State, stamp: Stamp) -> SpecMap<LinkKey, Link> {
  state.links.contents().filter((key, link) => {
    key.0 == stamp.0
      and link.confirmed_during == stamp.1
      and (link.made_during == stamp.1) == stamp.2
  })
}

pub fn count_owned(state: State, application: Text) -> Int {
  claim result == min(owned_by(state, application).size(), 1 << 50)

  state.links.all().under(application).count()
}

fn count_stamped(state: State, stamp: Stamp) -> Int {
  claim result == min(stamped(state, stamp).size(), 1 << 50)

  state.links.count_by(it => it.stamp, stamp)
}
