// Which of an application's links count in an inventory's `vouched` (holds.stet says why).
//
// An inventory *backs* a link that it listed, or that was attached after it began. A link is
// vouched for if its application's last accepted inventory backs it. The others are there only
// because of inventories that weren't accepted, which adopted them or kept them from being dropped.
// The time before an application's first inventory counts as an accepted inventory 0, which backs
// whatever is attached.
//
// A link's stamp names only the latest inventory to back it. So as it gets a new stamp, its
// `Backing` remembers the two earlier ones that can still matter: the last accepted one, and the
// held one, which may yet be approved. Accepting an inventory then changes no link's row.
//
// In this example, which vouching.tests plays, "3 (1, 2)" is a link with stamp 3 that remembers
// inventories 1 and 2.
//
//                                     Link A   Link B     Link C   Vouched for
//   1 lists A and B, and is accepted  1        1                   A B
//   2 lists B and C, and is held      1        2 (1)      2        A B
//   3 lists A, B and C                3 (1)    3 (1, 2)   3 (2)    A B
//   2 is approved while 3 is open     3 (1)    3 (1, 2)   3 (2)    B C, and A for 3 alone
//   4 begins                          3 (1)    3 (1, 2)   3 (2)    B C
//   A is attached                     4        3 (1, 2)   3 (2)    B C
//   5 begins                          4        3 (1, 2)   3 (2)    A B C
import ./inventories
import ./links { Link }
import ./state { State }
import ./upgrades

// A `Backing` is saved in every link and in the keys of `link_groups`, with this in place of none.
// Only its methods need to know that.
const saved_none = -1

// `accepted` and `held` are the application's last accepted inventory and its held one, as they
// were when the link got its stamp, if they backed it. `is_attached` says that it has been attached
// since it got that stamp.
pub data Backing { accepted: Int = saved_none, held: Int = saved_none, is_attached: Bool = false }
pub Backing is Ordered

pub fn Backing.of(accepted: Int?, held: Int?) -> Backing {
  Backing { accepted: accepted else saved_none, held: held else saved_none }
}

fn Backing.remembers(self, inventory: Int) -> Bool { inventory == @accepted or inventory == @held }

// Whether the link was vouched for when it got its stamp.
fn Backing.was_vouched(self) -> Bool { @accepted != saved_none }

// The application, and the stamp and the backing that some of its links share.
pub type Group = (Text, Int, Backing)

pub type Mention = attached | listed

// The numbers of an application's latest, last accepted and held inventories.
pub data Numbers { latest: Int, accepted: Int, held: Int? }

fn numbers(state: State, application: Text) -> Numbers {
  Numbers {
    latest: inventories.latest_number(state, application),
    accepted: state.last_accepted.get(application)?.number else 0,
    held: state.inventories.find(it => it.held, application).map(((key, _)) => key.1),
  }
}

// An attachment counts only from the next inventory on, as it does for `compared`. In the example,
// 2 backs A again once 5 has begun.
fn is_backed_by(inventory: Int, stamp: Int, backing: Backing, now: Numbers) -> Bool {
  inventory == stamp
    or backing.remembers(inventory)
    or (backing.is_attached and inventory < stamp < now.latest)
}

// Whether a link counts in the latest inventory's `vouched`.
fn is_counted(stamp: Int, backing: Backing, now: Numbers) -> Bool {
  // The accepted inventory missed it, and the sweep has yet to come to it.
  is_being_dropped = stamp < now.accepted

  // An approval doesn't count against the open inventory, if that has listed the link. This is A
  // during 3.
  was_vouched_when_listed = stamp == now.latest and backing.was_vouched()
  is_backed_by(now.accepted, stamp, backing, now) or is_being_dropped or was_vouched_when_listed
}

// What a link remembers once it has the latest stamp. When 3 lists B, that's both 1 and 2.
fn restamped(stamp: Int, backing: Backing, now: Numbers) -> Backing {
  if stamp == now.latest { return backing }
  accepted_backs = is_backed_by(now.accepted, stamp, backing, now)
  held_backs = now.held is some(held) and is_backed_by(held, stamp, backing, now)
  Backing.of(
    accepted: if accepted_backs { now.accepted } else { none },
    held: if held_backs { now.held } else { none },
  )
}

// The backing that a link gets as it's attached or listed. `was` is its row, if it has one.
pub fn next_backing(state: State, application: Text, was: Link?, how: Mention) -> Backing? {
  var backing = Backing {}
  if was is some(link) {
    now = numbers(state, application)
    if upgrades.stays_without_backing(link, now) { return none }
    earlier = link.backing else upgrades.assumed_backing(link, now)
    backing = restamped(link.confirmed_during, earlier, now)
  }

  if how is :attached { backing.is_attached = true }
  backing
}

// Keeps `link_groups` up to date. Call this wherever a link's row is made, replaced or removed.
pub fn regroup(edit state: State, application: Text, before: Link?, after: Link?) {
  if before is some(link) { resize_group(edit state, application, link, -1) }
  if after is some(link) { resize_group(edit state, application, link, 1) }
}

// An index could keep these sizes, but its entries would make each link take much more memory.
fn resize_group(edit state: State, application: Text, link: Link, change: Int) {
  backing = link.backing else return
  group: Group = (application, link.confirmed_during, backing)
  size = (state.link_groups.get(group) else 0) + change
  if size == 0 { state.link_groups.remove(group) } else { state.link_groups.put(group, size) }
}

// How many of the application's links are vouched for, as its latest inventory sees them. A link
// with no backing is in no group, so it counts.
pub fn count(state: State, application: Text) -> Int {
  now = numbers(state, application)
  var vouched = links.count_owned(state, application)
  for ((_, stamp, backing), size) in state.link_groups.all().under(application).to_list() {
    if not is_counted(stamp, backing, now) { vouched -= size }
  }

  vouched
}
