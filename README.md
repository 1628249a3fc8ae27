# Attachments and their orphans

An HTTP attachment store that finds abandoned files. Users upload files, and applications attach
them to their records. Every so often an application sends an inventory of all its references, a
page at a time. The service reports the references that dangle, drops the links that the inventory
left out, and sets a file aside as an orphan when its last link goes. After a grace period, an
operator can approve its purge. [NOTES.md](NOTES.md) has the open questions and the finer rules.

## Running it

    stet build
    export USER_TOKENS=ann:change-me-ann-0123456789
    export APP_TOKENS=billing:change-me-billing-0123456789
    export OPERATOR_TOKENS=olga:change-me-olga-0123456789
    GRACE=2s tmp/main

| Setting | Default | Meaning |
|-|-|-|
| `USER_TOKENS`, `APP_TOKENS`, `OPERATOR_TOKENS` | required | `name:token` pairs, separated by commas. No name or token may be in two lists |
| `GRACE` | `30d` | How long a file is an orphan before it can be purged |
| `HOLD_PERCENT` | `10` | An inventory that would drop more than this share of its application's links is held. From 0 to 99 |
| `DATA` | `data` | The folder for the files and the rest of the data |
| `HOST`, `PORT` | `127.0.0.1`, `8080` | Where it listens, in plain HTTP |
| `HOSTS` | | The domain names that it answers to |

In another shell, this takes a file from upload to purge:

    as() { curl -sS -w '\n' -H "authorization: Bearer [REDACTED]" "127.0.0.1:8080$2" "${@:3}"; }
    id=$(as ann '/files?name=scan.txt' --data-binary 'hello' | jq -r .id)
    as billing /apps/billing/records/invoice-7/files/$id -X PUT

    # Billing has deleted invoice 7, and refers to a file that isn't here.
    as billing /apps/billing/inventories -X POST
    as billing /apps/billing/inventories/1/pages/1 -X PUT --json '{"references":[{"record":"invoice-8","file":"lost"}]}'
    as billing /apps/billing/inventories/1/finish --json '{"pages":1}'
    as billing /apps/billing/inventories/1/dangling

    # That would drop all of billing's links, so it's held.
    as olga /reviews
    as olga /apps/billing/inventories/1/review --json '{"decision":"approve"}'
    sleep 5
    as olga '/orphans?only_purgeable=true'
    as olga /purges --json "{\"files\":[\"$id\"]}"

## Routes

| Route | Who | What |
|-|-|-|
| `POST /files?name=…&media_type=…` | user | Stores the body as a file. `media_type` is optional |
| `GET /files` | user | Their own uploads |
| `GET /files/:id`, `GET /files/:id/contents` | uploader, application with a link, operator | Its details or its bytes. Its `status` is `unattached`, `attached`, `orphan` or `purged` |
| `PUT`, `DELETE /apps/:app/records/:record/files/:id` | that application | Attaches or detaches a file. Send a slash in `:record` as `%2F` |
| `GET /apps/:app/records/:record/files` | that application, operator | A record's links |
| `POST /apps/:app/inventories` | that application | Begins an inventory, and gives its `number` |
| `PUT /apps/:app/inventories/:number/pages/:page` | that application | `{"references":[{"record":…,"file":…}]}` |
| `POST /apps/:app/inventories/:number/finish` | that application | `{"pages":N}`, once pages 1 to N are in |
| `GET /apps/:app/inventories`, `…/:number` | that application, operator | Its inventories, newest first, or one of them |
| `GET …/:number/dangling`, `/adopted`, `/dropped` | that application, operator | What it listed that isn't stored, what it listed that wasn't linked, and the links that it dropped |
| `GET …/:number/missing` | that application, operator | The links that it would drop if it were applied now |
| `GET /reviews` | operator | The held inventories |
| `POST /apps/:app/inventories/:number/review` | operator | `{"decision":"approve"}` or `"reject"` |
| `GET /files/:id/links` | operator | A file's links |
| `GET /unattached`, `POST /unattached/:id/set-aside` | operator | Lists the uploads that were never attached, or makes one an orphan |
| `GET /orphans?only_purgeable=true` | operator | The orphans, or just those past their grace period |
| `POST /purges` | operator | `{"files":[…]}`. Replies with the `purged`, and the `refused` and why |
| `GET /healthz` | anyone | Whether it's up |

A list is `{"items":[…],"next":…}`. Pass `next` as `?from=` for more, and `?limit=` for up to 1,000
at once. An error is `{"error":CODE,"message":…}`. A write can have an `idempotency-key` header.

**Sending an inventory.** Begin it first, and only then read your references. Page through them by
key and not by offset, so that a deletion can't make you skip one. Pages can be sent in any order,
several at once, and again if a reply is lost. A finished inventory is either `held`, or `applying`
and soon `applied`. One can also end as `abandoned`, `rejected` or `superseded`.

**Limits.** A file has up to 100 MiB, and a user up to 100 GiB in a million files. A file's name and
a record's id have up to 255 bytes. An inventory has up to 100,000 pages of 1,000 references, and a
purge up to 1,000 files. Everything but the files' contents is also kept in memory. A million links
took about 330 MB, and an inventory of them about 10 seconds.

## What's proved and what's tested

These are proved of every route and background job, taking the store's library on trust. The rules
in src/safety.stet state them, and are also checked on every change.

- A file is never set aside or purged while it has a link, and is set aside when its last link goes.
- An inventory is accepted only if it has exactly the pages that it was finished with.
- Only its own application makes or detaches a link. Anything else that drops one needs an accepted
  inventory of that application's, which began after the link was last attached or listed. That the
  sweep picks only such links is checked on every call.
- An inventory whose count of missing links is over its limit is accepted only by an operator.
  Counting those links, and taking the limit from `HOLD_PERCENT`, are only tested.
- A file loses its contents only when an operator purges it, as an orphan whose grace period has
  ended. That period starts when the file is set aside, and is never shortened. That it's as long as
  `GRACE` is only tested.

It's also proved that reconciling a page's references leaves each of them either linked or recorded
as dangling, and that the lookup behind `GET /files/:id` gives a user only their own uploads.

The rest is only tested: signing in and who may call each route, what the replies and lists show,
that a sweep runs to its end, that purged bytes leave the disk, and discarding old inventories. The
tests compare generated histories with a plain model, race requests against each other, inject
crashes and disk faults, and run the built server with the largest file and 100,000 links.
