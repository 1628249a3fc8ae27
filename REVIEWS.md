# Reviews

## 2027-01-07, of 5061622
Everything below was seen on the built server, with `HOLD_PERCENT` at 10.

### Bugs

**1. A rejected or unfinished inventory lets a later one drop every real link without a review.**

*Input.* Billing attaches 100 files to r0 to r99. A broken export lists only one other stored file,
J, under the records j0 to j99.
1. Billing sends the broken export. It's held, and an operator rejects it.
2. Billing detaches r10 to r99, which leaves it ten real links.
3. Billing sends the broken export again.

*Right answer.* The second inventory is held, as it is when step 1 is left out (`baseline` 10,
`missing` 10). NOTES.md's rule 4 says that an inventory that isn't accepted never helps a later one
past the review.

*What it did.* It was `applied` with no review (`baseline` 100, `compared` 110, `missing` 10), and
all ten links were dropped.

It needs no detach. From the same 100 links, inventory 1 lists r0 to r9 and is held. Inventory 2 has
the broken export's page, and is never finished. An operator approves 1, and it's applied. Inventory
3 is the broken export, and drops the last ten links with no review. Without inventory 2 it's held.
After the export was sent once more and the grace period had passed, a plain purge took all ten files.

**2. When a broken export fills memory, approving the held inventory can drop only the good links,
and leave memory full.**

*Input.* `STET_MEMORY` is 128M, and billing has 100 good links. A broken export lists one file under
250,000 new records, and is held with `missing` 100. Its next run names 250,000 other records, and
tries each refused page again for 20 seconds. It gets 507 at page 179, and is stopped. An operator
then approves the held inventory, as README.md's "If a broken export fills memory" says to.

*Right answer.* NOTES.md says that this "gets the service back", and README.md that once it's
`applied`, "writes work again".

*What it did.* It dropped the 100 good links and none of the 428,000 bad ones. All of 20 uploads and
20 attachments were refused just after it was `applied`. Those worked 20 seconds later, but two
minutes later crm's inventory still got 507 at its sixth page, and after a restart the next got it at
its second. `GET /reviews` had nothing left to approve.

If the export's first run fills memory by itself (432,000 links), there's no held inventory at all.
Ten seconds after it stopped, beginning another got 507 too. Small writes came back after a restart,
and in a second try they came back by themselves. What did free the room after an approval like the
one above was to wait until billing could send a correct inventory, and approve that one. README.md
doesn't give that way out.

### For the owner to decide
These follow the written rules, but could hurt a user.
- **Links that an accepted inventory adopts dilute the next one's share.** With 100 real links, an
  export that lists them and 900 bad ones is accepted. The next lists only the 900, and drops all 100
  with no review.
- **Small drops add up.** 27 inventories that each left out up to 10% took 100 links down to 9, and
  none was held.
- **An upgraded store doesn't wait for everyone.** In test/data_without_waits, billing and then crm
  let go of a file. It waits on crm alone, and once crm has confirmed, it's purged with an empty
  `unconfirmed_by`. Billing's own word isn't asked for.
- **One upgraded wait tells an application that its link was the last.** If crm rescued billing's old
  orphan under the release before this one, billing's `waiting` list has it. If crm does so under this
  one, it doesn't.
- **A page that was read before a detach undoes it,** even if its inventory is never finished. The
  file is attached again and leaves the `waiting` list.

### Also tried, with nothing found
- Odd records, names and media types, such as slashes, NULs, line breaks and 255 bytes. Malformed
  JSON, extreme inventory numbers, another application's cursor, and a `GRACE` of 100 years.
- Strangers on the lists and files, a repeated and a reused idempotency key, uploads that are cut
  short, an empty file, and purging one of two files with the same contents.
- Purging a 100 MiB file during its download, racing attach, purge and download on 1,000 files, and
  killing the server partway through a drop of 30,000 links while some were attached again.
- An inventory of 100,000 pages, and a user's full million files. Adopting those took 43 s, dropping
  them 55 s, reading the whole `waiting` list 3.5 s, an empty one up to 1.2 s, and a restart 15 s.
