# Reviews

Bugs 1 to 3 below have since been fixed, as have the points about the largest purge and misspelled
filters.

## 2027-01-07, of 5061622
Everything below was seen on the built server, with `HOLD_PERCENT` at 10.

### Bugs

**1. A rejected or unfinished inventory lets a later one drop every real link without a review.**

*Input.* Billing attaches 100 files to r0 to r99. A broken export lists only one other stored file,
J, under the records j0 to j99.
1. Billing sends the broken export. It's held, and an operator rejects it.
2. Billing detaches r10 to r99, which leaves it ten real links.
3. Billing sends the broken export again.

*Right answer.* The second inventory is held, as it is when step 1 is left out (`baseline` 10,
`missing` 10). NOTES.md's rule 4 says that an inventory that isn't accepted never helps a later one
past the review.

*What it did.* It was `applied` with no review (`baseline` 100, `compared` 110, `missing` 10), and
all ten links were dropped.

It needs no detach. From the same 100 links, inventory 1 lists r0 to r9 and is held. Inventory 2 has
the broken export's page, and is never finished. An operator approves 1, and it's applied. Inventory
3 is the broken export, and drops the last ten links with no review. Without inventory 2 it's held.
After the export was sent once more and the grace period had passed, a plain purge took all ten files.

**2. When a broken export fills memory, approving the held inventory can drop only the good links,
and leave memory full.**

*Input.* `STET_MEMORY` is 128M, and billing has 100 good links. A broken export lists one file under
250,000 new records, and is held with `missing` 100. Its next run names 250,000 other records, and
tries each refused page again for 20 seconds. It gets 507 at page 179, and is stopped. An operator
then approves the held inventory, as README.md's "If a broken export fills memory" says to.

*Right answer.* NOTES.md says that this "gets the service back", and README.md that once it's
`applied`, "writes work again".

*What it did.* It dropped the 100 good links and none of the 428,000 bad ones. All of 20 uploads and
20 attachments were refused just after it was `applied`. Those worked 20 seconds later, but two
minutes later crm's inventory still got 507 at its sixth page, and after a restart the next got it at
its second. `GET /reviews` had nothing left to approve.

If the export's first run fills memory by itself (432,000 links), there's no held inventory at all.
Ten seconds after it stopped, beginning another got 507 too. Small writes came back after a restart,
and in a second try they came back by themselves. What did free the room after an approval like the
one above was to wait until billing could send a correct inventory, and approve that one. README.md
doesn't give that way out.

### For the owner to decide
These follow the written rules, but could hurt a user.
- **Links that an accepted inventory adopts dilute the next one's share.** With 100 real links, an
  export that lists them and 900 bad ones is accepted. The next lists only the 900, and drops all 100
  with no review.
- **Small drops add up.** 27 inventories that each left out up to 10% took 100 links down to 9, and
  none was held.
- **An upgraded store doesn't wait for everyone.** In test/data_without_waits, billing and then crm
  let go of a file. It waits on crm alone, and once crm has confirmed, it's purged with an empty
  `unconfirmed_by`. Billing's own word isn't asked for.
- **One upgraded wait tells an application that its link was the last.** If crm rescued billing's old
  orphan under the release before this one, billing's `waiting` list has it. If crm does so under this
  one, it doesn't.
- **A page that was read before a detach undoes it,** even if its inventory is never finished. The
  file is attached again and leaves the `waiting` list.

### Also tried, with nothing found
- Odd records, names and media types, such as slashes, NULs, line breaks and 255 bytes. Malformed
  JSON, extreme inventory numbers, another application's cursor, and a `GRACE` of 100 years.
- Strangers on the lists and files, a repeated and a reused idempotency key, uploads that are cut
  short, an empty file, and purging one of two files with the same contents.
- Purging a 100 MiB file during its download, racing attach, purge and download on 1,000 files, and
  killing the server partway through a drop of 30,000 links while some were attached again.
- An inventory of 100,000 pages, and a user's full million files. Adopting those took 43 s, dropping
  them 55 s, reading the whole `waiting` list 3.5 s, an empty one up to 1.2 s, and a restart 15 s.

## 2027-01-07, of 43e6fe0
A second review of the same code, on the built server, which looked where the one above didn't. Bugs
1 and 2 weren't tried again.

### Bugs

**3. When ordinary files fill memory, an approved inventory can stay `applying` and drop nothing
until a restart.**

*Input.* `STET_MEMORY` is 128M.
1. A user uploads 20,000 one-byte files named like `scan-7.pdf`, and crm attaches each to a record
   like `invoice-7`. Crm sends an empty inventory, which is held with `missing` 20,000.
2. More files are uploaded and attached by billing in the same way, 16 at once, in rounds of 1,000.
   After a round in which a write is refused, wait 8 seconds, and stop after the third such round.
   That's about 123,000 files in all.
3. Twenty seconds later, an operator approves crm's inventory, and gets 200.

*Right answer.* It's `applied` within seconds. README.md says that an accepted inventory is "soon
`applied`", and that an approval "works while memory is full". TICKET.md's item 6 asks for that too.

*What it did.* Five minutes later, with nothing else writing, it was still `applying` with `dropped`
0. `GET /healthz` said `ok` and `GET /reviews` was empty, and by then small uploads worked again. In
a like run, the log kept saying "next_batch is stuck … it ran out of memory", and a purge took none
of that inventory's files. After a restart, which README.md doesn't suggest, it was applied within
30 seconds. Unlike in bug 2, the inventory never gets as far as `applied`.

It stuck in all three such runs at 128M. At 256M it stuck when names and records had 200 bytes
(144,000 files, watched for three minutes). With short ones it was applied at 256M and at 512M.

### For the owner to decide
- **The largest purge can be refused while memory is full.** At 128M, filled as in bug 3, a purge of
  1,000 purgeable files got 507 all seven times in 90 seconds. Purges of 300 and 100 worked, but
  nothing tells the operator to try fewer. At 256M, 1,000 worked.
- **Memory that real files fill can't be got back.** Purging 20,000 of 129,000 files made room for
  about 4,800 more, and dropping 400,000 real links freed about 5 MB. A purged file's details stay
  for good, so 95,000 purged files with the longest names and types, and 8,000 orphans, filled 128M.
  README.md gives the memory that links take, but not that of files, which is about 750 bytes with
  one link.
- **An application can use only 100,000 idempotency keys a day.** Its next write with a key, even to
  begin an inventory, got 429 with a `retry-after` of nearly 24 hours. README.md's limits leave that
  out, and a first import or the largest inventory would reach it.
- **A misspelled filter is ignored.** `GET /orphans?waitingon=crm` lists every orphan, and that list
  may be what an operator purges. A misspelled field in a body gets 400.
- **A journal that's cut short after a crash isn't noticed.** With state.1 cut to 20,000 bytes after
  a kill, as by an unfinished copy, the server started with 23 of its 204 files, and logged only 121
  torn bytes. After a clean stop, the same cut was refused.

### Also tried, with nothing found
- Approving after a broken export of several runs had filled memory, at 128M to 512M, with short and
  long records. It was applied each time, and crm could then send an inventory.
- Resumed downloads, a stranger's HEAD, and compressed, partial and multipart uploads. One idempotency
  key for two bodies and for two users, and a purge repeated under its key after a kill.
- Records with `//`, `%2F`, backslashes or `/files/`, paging every report whose keys are mostly NULs,
  paging `only_purgeable`, and a dozen ways to write `GRACE`.
- Stored contents that were cut short, altered or removed, which get 503 and never wrong bytes. A
  second server on the same folder, a missing journal, and a linked `blobs` folder, which are refused.
  A kill just after purging 30,000 files, whose bytes still left the disk.
- Upgrading straight from 8910d12, with one inventory open, one held and one killed partway through
  200,000 drops.
- An inventory of ten million dangling references (85 s) and its discard. A million links to one
  file, whose drop didn't hold up crm's for long. Expiring 31,000 brief inventories at once (0.2 s).
