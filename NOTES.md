# Notes

## Open questions
None.

## Rules that always hold
1. An unfinished inventory never condemns a file.
2. An inventory never drops a link that has been attached, or listed in any page, since it began.
   That's so even while it's held or being applied.
3. A file is an orphan only when every application that linked it has let go.
4. An inventory that drops suspiciously many references drops none until an operator approves it,
   and then no more than it counted as missing. An inventory that isn't accepted never helps a later
   one past that review.
5. A file's contents are deleted only by an operator, and only once it has been an orphan for the
   whole grace period. A purge is never undone.
6. A file is never purged until every application that let go of it has had a later-begun inventory
   accepted, unless the operator named that application in that purge, which then says so for good.
7. One application can't make or drop another's links, and one user can't see another's files.
   No reply to an application depends on another's records or inventories, unless they've led to the
   purge of a file that it names or that waited on it, or have filled the server's memory or disk.
8. Only operators learn which link an orphan lost last, who purged a file or who it waits on, except
   that an application can list the files that wait on it. A file is in that list only while it
   waits on that application, and looking at the list changes nothing and brings no purge nearer.
9. A link's drop can be looked up in its inventory's report for at least twice the grace period,
   however many inventories follow. How long an inventory is kept depends on no other application.
10. An operator can recover from a broken export that filled memory without losing a good link.
11. A request with a name in its query that the route doesn't take changes nothing.

## Other rules
- An application that knows a file's id can attach it. Ids can't be guessed.
- A rescued orphan gets a whole new grace period if it's let go again.
- A change of `GRACE` applies to the files that are set aside and the links that are dropped from
  then on. Grace periods go by the machine's clock, and waiting doesn't move one.
- A drop protects its inventory whatever becomes of the file.
- If an inventory is approved after a later one has listed a link that it missed, the link is kept,
  but is no longer vouched for. That later one still counts it, and those after it don't until
  one that lists it is accepted or it's attached again.
- A wait that has ended stays ended, whatever becomes of the inventory that ended it.
- An upload that was never attached waits on nobody when it's set aside.
- An application that stops sending inventories keeps its links, and the files that it let go of
  keep waiting on it, whether or not it still has a token.
- A purge refuses a file as `unconfirmed` only if it has no other reason to. Its `without` is for
  that request alone, and ends no wait. A name in it that nothing waits on does nothing.
- `GET /orphans?waiting_on=` with an empty name lists nothing, since no application has that name.
- Only lists take `from` and `limit`. A pair with no name, as in `?=1`, gets 400 with no `field`,
  and an empty query is no error. A name that a route doesn't take gets its 400 ahead of a file's
  404.
- A path can't hold a control character or a part that's `.` or `..`, so a record whose id has one,
  such as `a/../b`, can only be linked and let go by inventories.
