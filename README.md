# Attachments and their orphans

This is an HTTP store for the attachments of several business applications. Applications often
forget to say when a record is gone, so the store finds the files that nobody uses any more, and
lets an operator delete them safely.

A user uploads a file, and an application attaches it to one of its records, which makes a *link*.
Every so often the application sends an *inventory*, which lists all of its references to files.
The store then *drops* the links that the inventory left out, unless there are suspiciously many.
A file that loses its last link is set aside as an *orphan*. An operator can *purge* an orphan after
a grace period, once each application that let go of it has confirmed that with a later inventory.

## Trying it

Build the server, and start it on an empty folder with a grace period of two seconds:

    stet build
    export USER_TOKENS=ann:change-me-ann-0123456789
    export APP_TOKENS=billing:change-me-billing-0123456789
    export OPERATOR_TOKENS=olga:change-me-olga-0123456789
    GRACE=2s DATA=$(mktemp -d) tmp/main

Then run this in another bash shell, with curl and jq. It takes a file from upload to purge, and the
last reply lists that file as `purged`.

    as() { curl -sS -w '\n' -H "authorization: Bearer [REDACTED]" "127.0.0.1:8080$2" "${@:3}"; }

    # Ann uploads a file, and billing attaches it to invoice 7.
    id=$(as ann '/files?name=scan.txt' --data-binary 'hello' | jq -r .id)
    as billing /apps/billing/records/invoice-7/files/$id -X PUT

    # Billing has deleted invoice 7, and refers to a file that isn't here.
    as billing /apps/billing/inventories -X POST
    as billing /apps/billing/inventories/1/pages/1 -X PUT --json '{"references":[{"record":"invoice-8","file":"lost"}]}'
    as billing /apps/billing/inventories/1/finish --json '{"pages":1}'
    as billing /apps/billing/inventories/1/dangling

    # That would drop all of billing's links, so it's held until Olga, the operator, approves it.
    as olga /reviews
    as olga /apps/billing/inventories/1/review --json '{"decision":"approve"}'
    sleep 5

    # The file is now an orphan that waits on billing, until another inventory leaves it out too.
    as olga '/orphans?waiting_on=billing'
    as billing /apps/billing/waiting
    as billing /apps/billing/inventories -X POST
    as billing /apps/billing/inventories/2/finish --json '{"pages":0}'

    # Its grace period is over, so Olga can purge it.
    as olga '/orphans?only_purgeable=true'
    as olga /purges --json "{\"files\":[\"$id\"]}"

## How it works

These are the everyday rules. [NOTES.md](NOTES.md) has the finer ones.

### Sending an inventory

Begin the inventory first, and only then read your references. Page through them by key and not by
offset, so that a deletion can't make you skip one. Pages can be sent in any order, several at once,
and again if a reply is lost. A page that's sent again with other references gets 409, and the first
one stands. Finish the inventory by saying how many pages it has. One with no pages says that the
application has no references.

Each page takes effect as it arrives, even if its inventory is never finished. A reference to a
stored file that isn't linked yet is *adopted*, which makes the link. So a page that was read before
a detach brings that link back until the next inventory. A reference to a file that's unknown or
purged is reported as *dangling*.

An application has one `open` inventory at a time, which never expires. Beginning another leaves it
`abandoned`. A finished inventory is either `held` for review or *accepted*. An accepted one is
`applying` while its links are dropped, and soon `applied`.

### When an inventory is held

An inventory's `missing` links are those that it would drop: the application had them when it began,
and has neither listed nor attached them since. A broken export can make that number look small by
having many bad links adopted, so the store measures it against three totals:

- `compared` is the number of links that the application had when the inventory began, and still has
  when it's finished. Links that are made meanwhile don't count.
- `baseline` is the number of links that the application had when the inventory began. But if the
  inventory before it hadn't been accepted by then, it's no more than that one's `baseline`.
- `vouched` is `compared` without the links that are there only because of inventories that weren't
  accepted, which adopted them or kept an approved one from dropping them. Such a link still counts
  as `missing` when it's left out. It's vouched for once an accepted inventory has listed it, or in
  the inventories that begin after it's attached.

The inventory is held if `missing` is more than `HOLD_PERCENT` of any of the three. At the default
of 10%, every drop is reviewed for an application with fewer than ten links. An inventory's details
show its `baseline`, and have the other numbers under `finish`.

A held inventory drops nothing. It waits until an operator approves it, which accepts it, or leaves
it `rejected`. If its application finishes a newer one first, it's `superseded`, and the newer one
is held in turn if that's suspicious too.

### From orphan to purge

A file becomes an orphan as soon as its last link is dropped or detached, and a detach needs no
review. Attaching or listing an orphan rescues it. An upload that was never attached isn't an
orphan. It's kept, and listed as `unattached`, until an operator sets it aside.

When an application loses the last of its own links to a file, the file *waits* on that application.
The wait ends when an inventory that the application begins after that is accepted, or when it links
the file again. An operator sees who an orphan waits on in its `orphan.waiting_on`, and a purge
refuses such a file as `unconfirmed`.

An application that has gone silent shows in `GET /apps`, with an old `last_accepted` and files that
are `waiting`. A purge doesn't wait for the applications named in its `without`, and each file keeps
those that it was still waiting on in `purged.unconfirmed_by`. A purge deletes a file's contents and
keeps its details. Downloading or attaching the file then gets 410.

`GET /apps/:app/waiting` shows an application that another inventory is due, and lets it look over
what it has let go of before that inventory confirms it. The list has each file that waits on it,
even one that others still link. Reading the list ends no wait, and doesn't let the application read
the file. To undo a mistake, or to read the file, attach it again.

### Old inventories

An application's latest 30 inventories are kept whole, as is an older one that's held or being
applied. The others are discarded when it begins another, unless they're *protected*. Each link that
an inventory drops protects it for twice the `GRACE` in force at the drop, and such an old inventory
is kept in brief. It stays in the list with its details, every count and its whole `dropped` report.
Its `dangling` and `adopted` reports get 410 `report_expired`, and the room that they and its pages
took is freed.

## Routes

Each user, application and operator sends a bearer token from the server's settings.

| Route | Who | What |
|-|-|-|
| `POST /files?name=…&media_type=…` | user | Stores the body as a file. `media_type` is optional. Send a `+` in either as `%2B` |
| `GET /files` | user | Their own uploads |
| `GET /files/:id`, `GET /files/:id/contents` | uploader, application with a link, operator | Its details or its bytes. Its `status` is `unattached`, `attached`, `orphan` or `purged` |
| `PUT`, `DELETE /apps/:app/records/:record/files/:id` | that application | Attaches or detaches a file. Send a slash in `:record` as `%2F` |
| `GET /apps/:app/records/:record/files` | that application, operator | A record's links |
| `POST /apps/:app/inventories` | that application | Begins an inventory, and gives its `number` |
| `PUT /apps/:app/inventories/:number/pages/:page` | that application | `{"references":[{"record":…,"file":…}]}` |
| `POST /apps/:app/inventories/:number/finish` | that application | `{"pages":N}`, once pages 1 to N are in |
| `GET /apps/:app/inventories`, `…/:number` | that application, operator | Its inventories, newest first, or one of them |
| `GET …/:number/dangling`, `/adopted`, `/dropped` | that application, operator | What it listed that isn't stored, what it listed that wasn't linked, and the links that it dropped |
| `GET …/:number/missing` | that application, operator | The links that it would drop if it were applied now |
| `GET /apps/:app/waiting` | that application, operator | The `id`, `name` and `size` of each file that waits on it, in order of id. Only the last page is short |
| `GET /reviews` | operator | The held inventories |
| `POST /apps/:app/inventories/:number/review` | operator | `{"decision":"approve"}` or `"reject"` |
| `GET /files/:id/links` | operator | A file's links |
| `GET /unattached`, `POST /unattached/:id/set-aside` | operator | Lists the uploads that were never attached, or makes one an orphan |
| `GET /orphans?only_purgeable=true&waiting_on=…` | operator | The orphans. The filters keep those that a purge with no `without` would take, and those that wait on that application |
| `POST /purges` | operator | `{"files":[…],"without":[…]}`, where `without` is optional. Replies with the `purged`, and the `refused` and why |
| `GET /apps` | operator | Each application that has a link, has begun an inventory or has an orphan waiting on it: its number of `links`, its `last_accepted` inventory, and the `files` and `bytes` of the orphans `waiting` on it |
| `GET /healthz` | anyone | Whether it's up |

A list is `{"items":[…],"next":…}`, with up to 100 items. Pass `next` as `?from=` for more, and
`?limit=` for up to 1,000 at once. An error is `{"error":CODE,"message":…}`. A write can have an
`idempotency-key` header, and a repeat with the same key then gets the first reply.

On every route but `/healthz`, a name in the query that the route doesn't take gets 400
`bad_request`, with that name as the error's `field`, and changes nothing. A 401 or 403 comes first.

## Limits

- **The review doesn't catch every bad export.** Links that an accepted inventory adopts make the
  next one's share smaller. If an export lists 100 real links and 900 bad ones, it's accepted, and
  the next can drop all 100 with no review. Small drops add up with no review too, since each
  inventory is judged by itself.
- **Sizes.** A file has up to 100 MiB, and a user up to 100 GiB in a million files. A file's name,
  its media type and a record's id have up to 255 bytes. An inventory has up to 100,000 pages of
  1,000 references, and a purge up to 1,000 files and 100 names.
- **Idempotency keys.** A caller has 100,000 idempotency keys a day. After that its keyed writes get
  429, and those with no key still work.
- **Memory and disk.** Links and files' details are kept in memory as well as on disk, and
  inventories' reports only on disk. A million links took about 240 MB. The store sets aside up to
  350 MB of the disk for itself. Nothing limits an application's links or the size of its reports,
  since the applications are the company's own. Once memory or the disk is full, a write that adds
  data gets 507 or 503. While memory is full, a small reserve lets reviews, purges and inventories
  that add no link through.
- **Speed.** An inventory of a million links took about 20 seconds. A filtered list of orphans took
  about 0.2 seconds for 200,000 that it left out. An application's `waiting` list reads past all
  other files, and took up to 0.15 seconds for 240,000.

## Running a server

### Settings

The server reads these from its environment.

| Setting | Default | Meaning |
|-|-|-|
| `USER_TOKENS`, `APP_TOKENS`, `OPERATOR_TOKENS` | required | `name:token` pairs, separated by commas. No name or token may be in two lists |
| `GRACE` | `30d` | How long a file is an orphan before it can be purged. The record of a drop is kept for at least twice as long |
| `HOLD_PERCENT` | `10` | An inventory that would drop more than this share of its application's links is held. From 0 to 99 |
| `DATA` | `data` | The folder for the files and the rest of the data |
| `HOST`, `PORT` | `127.0.0.1`, `8080` | Where it listens, in plain HTTP |
| `HOSTS` | | The domain names that it answers to |
| `STET_MEMORY` | the container's or machine's | How much memory it may use, as in `2G`. It's full at three quarters of that |

### Backups

A plain copy of a running store isn't a safe backup. After a kill, the store can't tell that its
journal has been cut short, and it opens with files missing. A copy that's taken while it runs looks
just like a store that was killed. To make a backup that's safe:

1. Stop the server with SIGTERM, and wait until it has exited with 0. If it was killed or it
   crashed, start it and stop it again first.
2. Copy the whole `DATA` folder, as with `cp -a data backup`.
3. Start the server again.

A clean stop records where the journal ends, so the server refuses a copy whose journal is cut
short. To restore a backup, stop the server, and start it with a copy of that backup as its `DATA`.
The server's log suggests `stet deploy backup` for copying a running store. That hasn't been tried
with this program.

### Retiring an application

Have the application send an empty inventory, and approve that. Once it's `applied`, have it send a
second empty one, which ends the waits on it, and then remove its token. If it's already gone, and
`GET /apps` shows that it still has links, send those inventories with its token yourself. If it has
no links, list its orphans with `GET /orphans?waiting_on=crm`, and purge them with
`"without":["crm"]` once their grace period has ended.

## Recovering from full memory or a full disk

### If a broken export fills memory

An export that keeps naming new records has their links adopted, while its inventories are held or
never finished, and drop none. These steps get the service back with no restart, whichever run
filled memory:

1. Stop the export. If an inventory of its is held, reject it. Approving it would drop the good
   links that it left out.
2. Have the application send a correct inventory. Any of its requests, or your review, may still get
   507 or 503 at first. Keep sending that request again, for up to a minute. If records' ids are
   long, a page of 1,000 references may never fit, so use pages of 100.
3. If it's held, check in its `missing` list that only bad links will go, and approve it. Once it's
   `applied`, they're gone and writes work again.

A page that has a new link is refused for as long as memory is full. If the correct inventory has
such links, leave them out: `GET /apps/:app/records/:record/files` shows which links are here. That
drops nothing good, since they aren't linked yet. Once it's `applied`, send a whole inventory, which
adopts them. Their files may meanwhile be `unattached` or orphans, so until then don't set aside or
purge any.

### If the data has outgrown memory

If writes get 507 and `GET /apps` shows no application with more links than it should have, restart
the server with a higher `STET_MEMORY`, or on a larger machine. Allow about 1 kB for each file with
one link, or up to 3 kB with long names, and keep the total under half of the limit. Until then,
reads and downloads work, and accepted inventories are still applied, in smaller batches. But don't
count on drops or purges to make room, since a file's details are kept even once it's purged.

While memory is full, a large purge may get 507 or 503, with a message that says to send fewer
files. It has then deleted nothing. Send 100 at a time, which works with a `STET_MEMORY` of 128M
even if the files have the longest names.

### If the disk is full

Don't count on a purge to make room. A purge has to be saved before any bytes are deleted. It may
use the store's reserve for that, but if the disk takes no write at all, it gets 507 and deletes
nothing. Downloads still work. Make room some other way, and send the purge again. That's tested on
a simulated disk that refuses every write. Whether the reserve gets a purge through on a real full
disk hasn't been tested.

## Upgrading

You can skip this section if your data began with this release. The server upgrades older data as it
starts, which needs some room on the disk and can't be undone, so make a backup first. Each kind of
older data is named for what it lacks, and also lacks whatever the kinds below it do.

**Data without baselines.** Its inventories have a `baseline` of 0, so any drop is reviewed until an
inventory is accepted.

**Data without protections.** A link counts as dropped when its inventory was approved, or finished
if it had no review. It protects that inventory by the `GRACE` of the first start after the upgrade.
What was already discarded stays gone.

**Data without waits.** An orphan waits on the application of its `last_link`, for an inventory
that's begun after the upgrade. Other losses from before then make no wait, so a purge doesn't ask
for those applications' word. `last_accepted` starts from the inventories that were still kept. The
waits that the upgrade gives are left out of an application's `waiting` list, even after another
application rescues the file, since they would tell it that its link was the last. Operators still
see them in `GET /orphans?waiting_on=…`, and they end like any other.

**Data without `waiting` lists.** If another application had already rescued such an orphan, its
wait can't be told from any other, and is listed.

**Data without `vouched`.** The code calls this data without backings. An inventory that was already
finished has no `vouched`. The data doesn't show how a link was made, so the link counts as vouched
for until it's next attached or listed. It's then taken to be from an inventory that wasn't accepted
if it was made after one began that's newer than its application's last accepted one.

On such data, the way out of full memory can be slow, or need a higher `STET_MEMORY`, if many good
links were made after an unaccepted inventory began. With 100,000 such links at 128M, sending the
correct inventory took 79 seconds, against 2 otherwise.

## What's proved and what's tested

The proofs take the store's library on trust, and say nothing of a call that panics, which saves
nothing.

### Proved of every route and background job

The rules in src/safety.stet state these, and are also checked on every change.

- A file is never set aside or purged while it has a link, and is set aside when its last link goes.
  Only a link attaches a file, and only an operator sets aside one that has never had a link.
- Only its own application begins an inventory, adds a page or finishes it. An inventory is accepted
  only if it has exactly the pages that it was finished with.
- Only its own application makes or detaches a link. Anything else that drops one needs an accepted
  inventory of that application's, which began after the link was last attached or listed. That
  inventory reports the link as dropped, and reports no link that it didn't drop.
- An inventory whose count of missing links is over the policy's limit is accepted only by an
  operator. Its counts never change once it's finished.
- That limit is a share of no more than the inventory's `finish.vouched`, and of no more than its
  `baseline`, which rises only after an accepted inventory. That `vouched` counts the right links is
  only tested, and so is the rule that an unfinished, held or rejected inventory never helps a later
  one past its review.
- An inventory isn't discarded until twice the grace period has passed since each of its drops, and
  nothing leaves its `dropped` report before then. That goes by the policy at the drop. Drops in
  data without protections are only tested.
- An inventory is discarded or put in brief only as its own application begins another, and only if
  it has ended and isn't among the latest 30. Until then it loses no page and no item of a report.
- A file loses its contents only when an operator purges it, as an orphan whose grace period has
  ended, and a purged file stays purged. That period starts when the file is set aside, is as long
  as the policy says, and is never shortened.
- A file keeps each application's loss of it until a newer loss or the purge. An application's
  `last_accepted` names only an inventory that was accepted, follows each one, and never goes back.
- A purge records just the applications that have had no later-begun inventory accepted since their
  loss of the file, and that record never changes.
- A file is always in the name of whoever uploaded it.

### Proved over any series of changes

src/guarantees.stet and src/history.stet prove these, starting from an empty store. They aren't
checked as the server runs, so they don't cover what happened before an upgrade, or rows that were
edited some other way. In particular, a purge may not wait for an application that let go of the
file in data without waits.

- A file is attached exactly when it has a link, and has its contents unless it's purged.
- An inventory's `compared` counts the links that its application had when it began and still has,
  and `missing` those that haven't been attached or listed since. That's for fewer than 2^50 links.
- However long an inventory is held, it drops no more links than it counted as missing.
- A page counts as arrived only once each of its references is linked or recorded as dangling. An
  inventory never drops a link that it listed, or one that was attached after it began. A page
  that's sent again is known by its SHA-256 hash, so this assumes that different pages have
  different ones.
- If an application ever had a link to a file that's now purged, then an inventory of that
  application's that began after it let go was accepted before the purge, or else the file's
  `unconfirmed_by` names it. `files.purge` is also proved to put a name there only if it was given
  that name in `without`. That the route passes on the operator's `without` is only tested.

### Proved about who sees what

These are proved in src/access.stet, src/privacy.stet and the functions behind the routes. That each
route takes the right kind of caller, and passes that caller on, is only tested.

- The check for a user, an application or an operator lets in just the callers with that role, and
  an application only under its own name. It refuses them too if their query was found to have a
  name that the route doesn't take. Finding such a name is only tested.
- A file's details and contents go only to its uploader, an operator or an application that has a
  link to it now. Anyone else is answered as if the file didn't exist. The uploader and operators
  are never refused access. That an application with a link is let in is only tested.
- Those details tell nobody but an operator which link an orphan lost or who it waits on, or who
  purged a file and without whom.
- A user's list of files has only their own. The lists of a record's links, of inventories and of a
  report's findings have only the application's that was asked about. That they leave none out is
  only tested, as are their order, their cursors and the `missing` list.
- A file is in an application's `waiting` list only if that application let go of it, and has had no
  later-begun inventory accepted. The list gives its true name and size, and the compiler checks
  that reading it saves nothing. That a new link or a purge takes a file out of the list is only
  tested. So are its order, and that its pages leave out no file that should be there.
- Another application's links, inventories and reports never show in an inventory's details or
  counts.

### Checked on every call

The proofs above rely on these checks, and a change that failed one would be undone.

- The background job that applies an inventory picks only links that the inventory missed, and each
  job is given only inventories that are due.
- A file that an operator sets aside or purges has no links, and one that loses a link was attached.
- An open inventory is its application's latest, and has no counts yet.
- An application's loss of a file is recorded as it happens.

### Only tested

- Valid requests are accepted, callers are signed in, and the policy is read from `GRACE` and
  `HOLD_PERCENT`.
- A route acts on what it was sent: the link, the page, the number of pages, a review's decision or
  the files to purge.
- The `adopted` report is right, as are `GET /apps` and its totals, the filters of `GET /orphans`,
  the order of names and the rest of what replies show.
- An accepted inventory is applied to its end, and purged bytes leave the disk.
- A wait that has ended doesn't come back without a new loss.
- The routes show what's kept of an old inventory, with the same counts, and its other rows are
  freed. It's kept no longer than its own drops call for, whatever other applications do.
- The ways out of full memory work, a backup can be restored, and older data is upgraded. Data
  without baselines has no saved sample among the tests.

The tests are of these kinds:

- Generated histories are compared with a plain model, including each inventory's counts and
  reports, who each orphan waits on, the operators' lists, each application's `waiting` list, and
  whatever comes between a sweep's batches.
- Generated stories are played with and without some inventories that aren't accepted, and whatever
  is held without them has to be held with them.
- Scenes are played with and without another caller's file, link or inventory, and the outsiders
  have to get the same bytes from every route. The exception is that an application which knows a
  file's id can attach or list it. Nothing checks what a reply's timing gives away.
- Other tests call every route as every kind of caller, break each rule on purpose, race requests
  against each other, inject crashes and disk faults, and open data that older releases saved. They
  also run the built server with the largest file and purge, 100,000 links, a month of reports that
  wouldn't fit in its memory, a broken export that fills it, and purges and each background job
  while it's full. The scripts in slow/, which the gate doesn't run, fill it at larger sizes and
  with ordinary files.
