// Which of an application's links it has vouched for, by attaching them or by listing them in its
// last accepted inventory. The others are there only because of inventories that weren't accepted,
// which adopted them or kept them from being dropped. They mustn't make a share look smaller.
//
// A link keeps who backed it, and whether that's enough depends on which inventory was accepted
// last. So accepting one changes no link's row, however many it vouches for.
import ./links { Link }
import ./state { State }
import ./inventories

const nobody = -1

// `accepted` and `held` are the numbers of the application's last accepted inventory and of its
// held one, as they were when the link got its stamp. Each is `nobody` unless that inventory would
// have kept the link anyway. `is_attached` says that it has been attached since it got that stamp.
pub data Backing { accepted: Int = nobody, held: Int = nobody, is_attached: Bool = false }
pub Backing is Ordered

// The application, and the `confirmed_during` and the backing that some of its links share.
pub type Group = (Text, Int, Backing)

pub type Mention = attached | listed

// The numbers of an application's inventories. Before any is accepted, `accepted` is 0.
data Numbers { latest: Int, accepted: Int, held: Int }

fn numbers(state: State, application: Text) -> Numbers {
  Numbers {
    latest: inventories.latest_number(state, application),
    accepted: state.last_accepted.get(application)?.number else 0,
    held: state.inventories.find(it => it.held, application).map(((key, _)) => key.1) else nobody,
  }
}

// Whether a link counts in the share of the latest inventory.
fn counts(stamp: Int, backing: Backing, now: Numbers) -> Bool {
  if stamp <= now.accepted or backs(now.accepted, stamp, backing, now) { return true }

  // An approval doesn't count against the inventory that's open, if that lists the link itself.
  stamp == now.latest and backing.accepted != nobody
}

// Whether that inventory listed the link, or it was attached between that one's beginning and the
// latest's.
fn backs(number: Int, stamp: Int, backing: Backing, now: Numbers) -> Bool {
  number == stamp
    or number == backing.accepted
    or number == backing.held
    or (backing.is_attached and number < stamp < now.latest)
}

// An earlier release didn't save how a link was made, so this goes by when it was, and by whether
// the last accepted inventory missed it.
fn is_taken_as_vouched(link: Link, now: Numbers) -> Bool {
  link.backing is none and link.made_during <= now.accepted <= link.confirmed_during
}

// The backing that a link carries over to the latest stamp.
fn carried_over(stamp: Int, backing: Backing, now: Numbers) -> Backing {
  if stamp == now.latest { return backing }
  Backing {
    accepted: if backs(now.accepted, stamp, backing, now) { now.accepted } else { nobody },
    held: if backs(now.held, stamp, backing, now) { now.held } else { nobody },
  }
}

// Call this as a link is attached or listed, with its row if it has one. Returns its new backing.
pub fn note_mention(edit state: State, application: Text, was: Link?, how: Mention) -> Backing? {
  now = numbers(state, application)
  var backing = Backing {}
  if was is some(link) {
    if is_taken_as_vouched(link, now) {
      // Its stamp says all there is to say, unless the held inventory missed it. Leaving its row
      // the same size lets an inventory list it while memory is full.
      if now.held <= link.confirmed_during { return none }
      backing.accepted = now.accepted
    }

    note_removal(edit state, application, link)
    backing = carried_over(link.confirmed_during, link.backing else backing, now)
  }

  if how is :attached { backing.is_attached = true }
  add_to_group(edit state, (application, now.latest, backing), 1)
  backing
}

pub fn note_removal(edit state: State, application: Text, link: Link) {
  backing = link.backing else return
  add_to_group(edit state, (application, link.confirmed_during, backing), -1)
}

// An index could keep these sizes, but its entries would make each link take much more memory.
fn add_to_group(edit state: State, group: Group, change: Int) {
  size = (state.link_groups.get(group) else 0) + change
  if size == 0 { state.link_groups.remove(group) } else { state.link_groups.put(group, size) }
}

// How many of the application's links count in the share of its latest inventory. A link with no
// backing is in no group, so it counts.
pub fn count(state: State, application: Text) -> Int {
  now = numbers(state, application)
  groups = state.link_groups.all().under(application).to_list()
  links.count_owned(state, application)
    - groups.sum((((_, stamp, backing), size)) => if counts(stamp, backing, now) {
      0
    } else {
      size
    })
}
