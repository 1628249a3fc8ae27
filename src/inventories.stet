// Inventories, in which an application lists all of its references a page at a time.
//
// Each application's inventories are numbered from 1, and only its latest can be open. Attaching a
// link, or listing it in a page, stamps it with the latest number. So inventory n is missing just
// the links whose stamp is below n, and no clock is needed to tell which came first.
import error
import json { Json }
import sha256
import server/saved_state { Tx }
import server/store
import ./holds
import ./links { LinkKey, RecordId }
import ./policy { Policy }
import ./retention
import ./state { State }
import ./waits

pub type InventoryKey = (Text, Int)  // the application, and the inventory's number

pub type Status =
  | open
  | abandoned  // The application began another without finishing it.
  | held       // It's finished, and waits for an operator.
  | rejected
  | superseded        // It was held, and the application finished a newer one.
  | applying(Moment)  // It's accepted, and its next batch of links is dropped at this time.
  | applied

// How things stood when an inventory was finished. holds.stet explains the counts.
pub data Finish is Json {
  at: Moment,
  pages: Int,
  compared: Int,
  missing: Int,
  hold_percent: Int,
  vouched: Int? = none,  // Data without backings has none (upgrades.stet).
}

pub data Review is Json { at: Moment, by: Text }

// The numbers of an inventory's pages, and of the items in the reports that it doesn't keep once
// it's in brief.
pub data Counts { pages: Int, dangling: Int, adopted: Int }

// holds.stet explains `baseline`. `references` counts those in all of its pages so far, with any
// repeats.
pub data Inventory {
  begun_at: Moment,
  baseline: Size = 0,  // Data without baselines has 0 (upgrades.stet).
  status: Status = :open,
  references: Int = 0,
  finish: Finish? = none,
  review: Review? = none,
  protected_until: Moment? = none,  // The links that it has dropped keep it at least this long.
  brief: Counts? = none,  // Once this is set, only its details and `dropped` report are kept.
  trim_at: Moment? = none,  // when the next batch of its other rows is removed
  discard_at: Moment? = none,  // Once this is set, the inventory is treated as gone.
}

pub data Trim {}
pub data Discard {}

pub data InventoryIndexes {
  held: store.Index<Text>,  // by application, which has at most one
  next_batch: store.Due,
  trim_at: store.Due<Trim>,
  discard_at: store.Due<Discard>,
}

pub InventoryIndexes is store.Indexes<InventoryKey, Inventory> {
  fn add_keys(edit self, key: InventoryKey, inventory: Inventory) {
    (application, _) = key
    if inventory.status is :held { @held.add_unique(application) }
    if inventory.status is :applying(due) { @next_batch.add(due) }
    @trim_at.add(inventory.trim_at)
    @discard_at.add(inventory.discard_at)
  }
}

pub type PageNumber = Int where 1 <= it <= 100_000
pub type PageCount = Int where 0 <= it <= 100_000
pub type PageKey = (Text, Int, Int)  // the inventory's key, and the page's number

// The references themselves aren't kept. Their hash tells a retry from a different page.
pub data Page { sha256: [u8; 32] }

// Any text is accepted for a file, since one that's no id at all is just another dangling
// reference.
pub type ListedFile = Text where it.size <= 255
pub data Reference is Json { record: RecordId, file: ListedFile }
pub type References = List<Reference> where it.size <= 1_000

// An inventory's reports, each of which is a list of references.
pub type Report = dangling | adopted | dropped
pub Report is Json

// The inventory's key, the report's name, the record and the file.
pub type FindingKey = (Text, Int, Text, Text, Text)
pub type DanglingReason = unknown_file | purged
pub data Finding { reason: DanglingReason? = none }

// Returns 0 if the application has never begun one.
pub fn latest_number(state: State, application: Str) -> Int {
  state.latest_inventory.get(application) else 0
}

// Begins the caller's next inventory, and abandons one that it left unfinished.
pub fn begin(edit state: State, tx: Tx) -> InventoryKey {
  previous = latest_number(state, tx.user_id)
  baseline = holds.next_baseline(state, tx.user_id)
  _ = state.inventories.update((tx.user_id, previous), inventory => {
    if inventory.status is :open { inventory.status = :abandoned }
  })

  retention.expire_old(edit state, tx, tx.user_id, previous + 1)
  state.latest_inventory.put(tx.user_id, previous + 1)
  state.inventories.insert((tx.user_id, previous + 1), Inventory { begun_at: tx.now, baseline })
  (tx.user_id, previous + 1)
}

pub fn find(state: State, key: InventoryKey) -> Inventory {
  inventory = error.found(state.inventories.get(key))
  if inventory.discard_at is not none { fail error.not_found() }
  inventory
}

// Fails unless the report can still be read.
pub fn check_report(state: State, key: InventoryKey, kind: Report) {
  if find(state, key).brief is not none and kind is not :dropped {
    fail error.new(410, "Only this inventory's dropped report is kept.", code: "report_expired")
  }
}

pub fn counts(state: State, key: InventoryKey, inventory: Inventory) -> Counts {
  (application, number) = key
  inventory.brief else Counts {
    pages: state.pages.count_under(key),
    dangling: state.findings.count_under((application, number, Report.dangling.name)),
    adopted: state.findings.count_under((application, number, Report.adopted.name)),
  }
}

fn find_open(state: State, key: InventoryKey) -> Inventory {
  inventory = find(state, key)
  if inventory.status is not :open {
    fail error.conflict("The inventory is no longer open.", code: "not_open")
  }

  (application, number) = key
  if number != latest_number(state, application) { panic("only the latest inventory is open") }
  if inventory.finish is not none { panic("an open inventory has never been finished") }
  inventory
}

// Adds a page to one of the caller's inventories. Sending the same page again changes nothing.
pub fn add_page(
  edit state: State,
  tx: Tx,
  number: Int,
  page_number: PageNumber,
  references: References,
) {
  // The page that counts as arrived is this one, and if it's new, all of it has been reconciled.
  claim if succeeds {
    state.pages.row((tx.user_id, number, page_number)) is some(page)
      and is_hash_of(page, references)
  }

  claim if succeeds and (old state).pages.row((tx.user_id, number, page_number)) is none {
    (every reference in references { is_accounted_for(state, tx.user_id, number, reference) })
      and is_reconciled(state, (tx.user_id, number, page_number))
  }

  key: InventoryKey = (tx.user_id, number)
  var inventory = find_open(state, key)
  page = Page { sha256: sha256.sha256(json.encode(references)) }
  if state.pages.get((tx.user_id, number, page_number)) is some(earlier) {
    if earlier == page { return }
    fail error.conflict("Page {page_number} was sent with other references.", code: "page_differs")
  }

  state.pages.insert((tx.user_id, number, page_number), page)
  inventory.references += references.size
  state.inventories.put(key, inventory)
  reconcile_all(edit state, tx, number, references)
}

// The page is in its application's latest inventory, and each reference that it's the hash of is
// accounted for.
pub spec fn is_reconciled(state: State, key: PageKey) -> Bool {
  key.1 == (state.latest_inventory.row(key.0) else 0)
    and state.pages.row(key) is some(page)
    and any references: References {
      is_hash_of(page, references)
        and every reference in references { is_accounted_for(state, key.0, key.1, reference) }
    }
}

spec fn is_hash_of(page: Page, references: References) -> Bool {
  any text: Text {
    json.spells(text, references) and page.sha256 == sha256.sha256_of(text)
  }
}

// This takes effect whether or not the inventory is ever finished, since it can only keep files.
fn reconcile_all(edit state: State, tx: Tx, number: Int, references: [Reference]) {
  claim links.only_confirms(old state, state, tx.user_id)
  claim reports_no_drops(old state, state)
  claim if succeeds {
    every reference in references { is_accounted_for(state, tx.user_id, number, reference) }
  }

  for at, reference in references {
    invariant links.only_confirms(old state, state, tx.user_id)
    invariant every i in 0..at { is_accounted_for(state, tx.user_id, number, references[i]) }

    reconcile(edit state, tx, number, reference)
  }
}

spec fn reports_no_drops(before: State, after: State) -> Bool {
  every key: FindingKey {
    key.2 != Report.dropped.name or identical(after.findings.row(key), before.findings.row(key))
  }
}

// A reference to a file that's stored has a confirmed link, and any other is reported as dangling.
pub spec fn is_accounted_for(
  state: State,
  application: Text,
  number: Int,
  reference: Reference,
) -> Bool {
  if state.files.row(reference.file)?.status is none | some(:purged(_)) {
    state.findings.row(
      (application, number, Report.dangling.name, reference.record, reference.file)
    ) is not none
  } else {
    links.is_confirmed(state, (application, reference.record, reference.file))
  }
}

fn reconcile(edit state: State, tx: Tx, number: Int, reference: Reference) {
  key: LinkKey = (tx.user_id, reference.record, reference.file)
  match state.files.get(reference.file)?.status {
    none => report(edit state, number, :dangling, key, :unknown_file)
    some(:purged(_)) => report(edit state, number, :dangling, key, :purged)
    some(:unattached | :attached | :orphan(_)) => {
      is_new = links.attach(edit state, tx, key, :listed)
      if is_new { report(edit state, number, :adopted, key) }
    }
  }
}

pub fn report(
  edit state: State,
  number: Int,
  kind: Report,
  key: LinkKey,
  reason: DanglingReason? = none,
) {
  (application, record, file) = key
  state.findings.put((application, number, kind.name, record, file), Finding { reason })
}

// Finishes one of the caller's inventories, which is then either accepted or held for review. It
// fails unless exactly the pages from 1 to `pages` have arrived. A repeat changes nothing.
pub fn finish(edit state: State, tx: Tx, number: Int, pages: PageCount, policy: Policy) {
  key: InventoryKey = (tx.user_id, number)
  if find(state, key).finish?.pages == some(pages) { return }
  var inventory = find_open(state, key)
  check_pages(state, key, pages)
  supersede_held(edit state, tx.user_id)

  share = holds.count_share(state, tx.user_id, number, inventory.baseline)
  inventory.finish = Finish {
    at: tx.now,
    pages,
    compared: share.compared,
    missing: share.missing,
    hold_percent: policy.hold_percent,
    vouched: share.vouched,
  }

  if share.needs_review(policy) {
    state.inventories.put(key, Inventory { ..inventory, status: :held })
  } else {
    accept(edit state, tx, key, inventory)
  }
}

// Saves a finished inventory as accepted, with or without a review. The sweep then drops the links
// that it missed, and the waits that started before it began are over.
pub fn accept(edit state: State, tx: Tx, key: InventoryKey, inventory: Inventory) {
  waits.note_accepted(edit state, key, inventory.begun_at)
  state.inventories.put(key, Inventory { ..inventory, status: :applying(tx.now) })
}

fn supersede_held(edit state: State, application: Str) {
  (key, held) = state.inventories.find(it => it.held, application) else return
  state.inventories.put(key, Inventory { ..held, status: :superseded })
}

fn check_pages(state: State, key: InventoryKey, pages: PageCount) {
  (application, number) = key
  for page in 1..pages + 1 {
    invariant every earlier in 1..page { state.pages.has((application, number, earlier)) }

    if not state.pages.has((application, number, page)) {
      fail error.conflict("Page {page} hasn't arrived.", code: "missing_page")
    }
  }

  if state.pages.count_under(key) != pages {
    fail error.conflict("There are pages after page {pages}.", code: "extra_pages")
  }
}
