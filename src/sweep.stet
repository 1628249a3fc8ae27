// Applies accepted inventories in the background. Each change drops only a batch of links, so that
// uploads and attachments go on meanwhile, and a crash loses no progress.
import server/http
import server/jobs
import server/saved_state { Tx }
import ./batches
import ./inventories { FindingKey, InventoryKey, Report }
import ./links { LinkKey }
import ./policy { Grace }
import ./retention
import ./state { database, State }

const links_per_change = 1_000

pub fn add_job(edit router: http.Router<Text>) {
  router.background(() => {
    jobs.when_due(
      database,
      state => state.inventories.times(it => it.next_batch),
      (state, tx, key) => {
        drop_batch(edit state, tx, key, policy.current().grace, links_per_change)
      },
    )
  })
}

// The missing links are looked up again for each batch, so one that has been attached or listed
// since the inventory was accepted is kept.
pub fn drop_batch(edit state: State, tx: Tx, key: InventoryKey, grace: Grace, usual_size: Size) {
  var inventory = state.inventories.get(key) else panic("a row that's due is there")
  :applying(due) = inventory.status else panic("only an inventory that's being applied is due")
  (application, number) = key
  batch = batches.plan(usual_size, due, tx.now)
  keys = links.unconfirmed(state, application, number).limit(batch.size).keys()
  drop_links(edit state, tx, application, number, keys, grace)
  if not keys.is_empty() { retention.protect(edit inventory, tx.now, grace) }
  inventory.status = if keys.size < batch.size { :applied } else { :applying(batch.next_due) }
  state.inventories.put(key, inventory)
}

fn drop_links(
  edit state: State,
  tx: Tx,
  application: Text,
  number: Int,
  keys: [LinkKey],
  grace: Grace,
) {
  claim every other: LinkKey {
    is_kept_or_dropped(old state, state, other, application, number)
  }

  claim every id: Text { is_kept_or_set_aside(old state, state, id, tx.now, grace) }
  claim every id: Text { links.notes_loss(old state, state, application, id) }

  claim every finding: FindingKey {
    is_kept_or_reports_a_drop(old state, state, finding, application, number)
  }

  for key in keys {
    link = state.links.get(key) else panic("a link in an index is there")
    if key.0 != application or link.confirmed_during >= number {
      panic("the link is one that was missed")
    }

    links.remove(edit state, tx, key, grace, number)
    inventories.report(edit state, number, :dropped, key)
  }
}

// The link is as it was. Or else this inventory missed it, it's gone and reported, and its file has
// another link or is an orphan.
spec fn is_kept_or_dropped(
  before: State,
  after: State,
  key: LinkKey,
  application: Text,
  number: Int,
) -> Bool {
  identical(after.links.row(key), before.links.row(key))
    or (after.links.row(key) is none
      and key.0 == application
      and before.links.row(key) is some(link)
      and link.confirmed_during < number
      and after.findings.row((application, number, Report.dropped.name, key.1, key.2)) is not none
      and (links.is_linked(after, key.2) or after.files.row(key.2)?.status is some(:orphan(_))))
}

// The finding is as it was, or else it's this inventory's report of a link that has just gone.
spec fn is_kept_or_reports_a_drop(
  before: State,
  after: State,
  finding: FindingKey,
  application: Text,
  number: Int,
) -> Bool {
  (_, _, _, record, file) = finding
  identical(after.findings.row(finding), before.findings.row(finding))
    or (finding.0 == application
      and finding.1 == number
      and before.links.row((application, record, file)) is not none
      and after.links.row((application, record, file)) is none)
}

// The file is as it was, or it's still linked and attached, or else it has no links and has just
// been set aside.
spec fn is_kept_or_set_aside(
  before: State,
  after: State,
  id: Text,
  now: Moment,
  grace: Grace,
) -> Bool {
  identical(after.files.row(id), before.files.row(id))
    or (links.is_still_attached(before.files.row(id), after.files.row(id))
      and links.is_linked(after, id))
    or (links.is_set_aside(before.files.row(id), after.files.row(id), now, grace)
      and links.is_linked(before, id)
      and not links.is_linked(after, id))
}
