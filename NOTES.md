# Notes

## Open questions
None.

## Rules that always hold
1. An unfinished inventory never condemns a file.
2. An inventory never drops a link that it listed, or one that was attached after it began.
3. A file is an orphan only when every application that linked it has let go.
4. An inventory that drops suspiciously many references drops none until an operator approves it,
   and then no more than it counted as missing. An inventory that isn't accepted never helps a later
   one past that review.
5. A file's contents are deleted only by an operator, and only once it has been an orphan for the
   whole grace period. A purge is never undone.
6. One application can't make or drop another's links, and one user can't see another's files.
   No reply to an application depends on another's records or inventories, unless they've led to the
   purge of a file that it names or that waited on it, or have filled the server's memory or disk.
7. A link's drop can be looked up in its inventory's report for at least twice the grace period,
   however many inventories follow.
8. How long an application's inventory is kept depends on no other application.
9. A file is never purged until every application that let go of it has had a later-begun inventory
   accepted, unless the operator named that application in that purge.
10. A purge that goes without an application's word says so for good.
11. Only operators learn who a file waits on, except that an application can list the files that
    wait on it.
12. A file is in an application's list only while it waits on that application.
13. Looking at that list changes nothing, and never brings a purge nearer.
14. An operator can recover from a broken export that filled memory without losing a good link.
15. A request with a name in its query that the route doesn't take changes nothing.

## Other rules
- Each user, application and operator has a bearer token from the server's settings.
- An upload that was never attached isn't an orphan. It's kept, and listed as `unattached`, until an
  operator sets it aside.
- Dropping more than 10% of an application's links is suspicious, and the grace period is 30 days,
  unless the settings say otherwise. So with fewer than ten links, every drop is reviewed.
- A listed file that's stored is adopted, and reported as that. Only a reference to a file that's
  unknown or purged is dangling.
- Applications have no quota, since they're the company's own. If a broken export fills memory with
  links, its application can still send an inventory that adds no link, and an operator can still
  approve that.
- An application that knows a file's id can attach it, and can read it for as long as it has a link.
  Ids can't be guessed.
- Attaching a file again, or listing it in any page, protects that link from every inventory that
  has already begun, including one that's held or being applied.
- A page adopts links and reports dangling references as it arrives, even if its inventory is never
  finished. So a page that was read before a detach brings that link back until the next inventory.
- A detach needs no review, and detaching a file's last link sets it aside at once.
- An orphan can still be downloaded by its uploader and by operators. Attaching or listing it rescues
  it, and it gets a whole new grace period if it's let go again.
- A change of `GRACE` applies to the files that are set aside from then on. Grace periods go by the
  machine's clock.
- When an application loses the last of its own links to a file, by a detach or a drop, the file waits
  on it, even if others still link it. A never-attached upload that's set aside waits on nobody.
- A wait ends when an inventory of that application's that began after the loss is accepted, or when
  the application links the file again. Nothing else ends it, and it stays ended whatever becomes of
  the inventory. Waiting doesn't move a grace period.
- A purge refuses an orphan that waits on anyone as `unconfirmed`, if it has no other reason to. Its
  `without` sets aside the waits on those applications for that request alone, and ends none of them.
  A name that nothing waits on does nothing.
- An orphan that was saved before waits were kept waits on the application of its `last_link`, as if
  that link were lost at the first start after the upgrade. Other earlier losses make no wait, and
  `last_accepted` starts from the inventories that were still kept.
- An application's list has the files that wait on it whether or not they're orphans, since leaving
  out those that others still link would tell it of their links. Being listed doesn't let it read one.
- The list leaves out a wait that the upgrade gave to an earlier release's orphan, even after another
  application rescues the file, since it would tell whose link was the last. If that rescue came
  before there were lists, the wait can't be told from any other, and is listed.
- `GET /orphans?waiting_on=` with an empty name lists nothing, since no application has that name.
- Only lists take `from` and `limit`. A pair with no name, as in `?=1`, gets 400 with no `field`, and
  an empty query is no error. A name that a route doesn't take gets its 400 ahead of a file's 404.
- A purge deletes a file's contents and keeps its details. Downloading or attaching it gets 410.
- An uploader sees their file's status, and so whether any application has linked it.
- Only operators are shown which link an orphan lost last, and who purged a file.
- An application has one open inventory, which never expires. Beginning another abandons it.
- A page that's sent again with different references gets 409, and the first one stands.
- An inventory with no pages can be finished, and says that the application has no references.
- The share that an inventory drops is out of the links that its application had when it began and
  still has when it finishes (`compared`), or out of its `baseline` or `vouched` if either is smaller.
  So links that are made meanwhile don't dilute it.
- If an inventory is approved after a later one has listed a link that it missed, the link is kept,
  but is no longer vouched for. That later one still counts it, and those after it don't until one
  that lists it is accepted or it's attached again.
- An inventory that an earlier release finished has no `vouched`, and is held or not as it was.
- An inventory's `baseline` is the number of links that its application had when it began. But if the
  inventory before it hadn't been accepted by then, it's no more than that one's. An inventory that was
  saved before baselines were kept has 0, so any drop is reviewed until one is accepted.
- A held inventory waits until an operator decides, or until its application finishes a newer one,
  which supersedes it and is held in turn if it's suspicious too.
- An application that stops sending inventories keeps its links, and the files that it let go of
  keep waiting on it, whether or not it still has a token.
- An application's latest 30 inventories are kept whole, as is an older one that's still held or
  being applied. When it begins an inventory, each of its others is kept in brief if it's still
  protected, and is otherwise discarded. Nothing is discarded at any other time.
- Each link that an inventory drops protects that inventory for twice the grace period, counted from
  the drop, whatever becomes of the file. That goes by the `GRACE` in force at the drop, and a later
  change neither shortens nor lengthens it.
- A link that was dropped before inventories were protected counts as dropped when its inventory was
  approved, or finished if it had no review. That goes by the `GRACE` of the first start after the
  upgrade. What was already discarded stays gone.
- An inventory that's kept in brief keeps its place in the list, its details with every count, and
  its whole `dropped` report. Its `dangling` and `adopted` reports get 410 `report_expired`, and the
  room that they and its pages took is freed. Any other request about it is answered as before.
- A path can't hold a control character or a part that's `.` or `..`, so a record whose id has one,
  such as `a/../b`, can only be linked and let go by inventories.
