// Inventories, in which an application lists all of its references a page at a time.
//
// Each application's inventories are numbered from 1, and only its latest can be open. Attaching a
// link, or listing it in a page, stamps it with the latest number. So inventory n is missing just
// the links whose stamp is below n, and no clock is needed to tell which came first.
import error
import json { Json }
import sha256
import server/saved_state { Tx }
import ./links { LinkKey, RecordId }
import ./state { State }

pub type InventoryKey = (Text, Int)  // the application, and the inventory's number

pub type Status = open | abandoned

// `references` counts those in all of its pages so far, with any repeats.
pub data Inventory { begun_at: Moment, status: Status = :open, references: Int = 0 }

pub type PageNumber = Int where 1 <= it <= 100_000
pub type PageKey = (Text, Int, Int)  // the inventory's key, and the page's number

// The references themselves aren't kept. Their hash tells a retry from a different page.
pub data Page { sha256: [u8; 32] }

// Any text is accepted for a file, since one that's no id at all is just another dangling
// reference.
pub type ListedFile = Text where it.size <= 255
pub data Reference is Json { record: RecordId, file: ListedFile }
pub type References = List<Reference> where it.size <= 1_000

// An inventory's reports, each of which is a list of references.
pub type Report = dangling | adopted
pub Report is Json

// The inventory's key, the report's name, the record and the file.
pub type FindingKey = (Text, Int, Text, Text, Text)
pub type DanglingReason = unknown_file | purged
pub data Finding { reason: DanglingReason? = none }

// Returns 0 if the application has never begun one.
pub fn latest_number(state: State, application: Str) -> Int {
  state.latest_inventory.get(application) else 0
}

// Begins the caller's next inventory, and abandons one that it left unfinished.
pub fn begin(edit state: State, tx: Tx) -> InventoryKey {
  previous = latest_number(state, tx.user_id)
  _ = state.inventories.update((tx.user_id, previous), inventory => {
    if inventory.status is :open { inventory.status = :abandoned }
  })

  state.latest_inventory.put(tx.user_id, previous + 1)
  state.inventories.insert((tx.user_id, previous + 1), Inventory { begun_at: tx.now })
  (tx.user_id, previous + 1)
}

pub fn find(state: State, key: InventoryKey) -> Inventory {
  error.found(state.inventories.get(key))
}

fn find_open(state: State, key: InventoryKey) -> Inventory {
  inventory = find(state, key)
  if inventory.status is not :open {
    fail error.conflict("The inventory is {inventory.status}.", code: "not_open")
  }

  (application, number) = key
  if number != latest_number(state, application) { panic("only the latest inventory is open") }
  inventory
}

// Adds a page to one of the caller's inventories. Sending the same page again changes nothing.
pub fn add_page(
  edit state: State,
  tx: Tx,
  number: Int,
  page_number: PageNumber,
  references: References,
) {
  key: InventoryKey = (tx.user_id, number)
  var inventory = find_open(state, key)
  page = Page { sha256: sha256.sha256(json.encode(references)) }
  if state.pages.get((tx.user_id, number, page_number)) is some(earlier) {
    if earlier == page { return }
    fail error.conflict("Page {page_number} was sent with other references.", code: "page_differs")
  }

  state.pages.insert((tx.user_id, number, page_number), page)
  inventory.references += references.size
  state.inventories.put(key, inventory)
  for reference in references { reconcile(edit state, tx, number, reference) }
}

// This takes effect whether or not the inventory is ever finished, since it can only keep a file.
fn reconcile(edit state: State, tx: Tx, number: Int, reference: Reference) {
  key: LinkKey = (tx.user_id, reference.record, reference.file)
  match state.files.get(reference.file)?.status {
    none => report(edit state, number, :dangling, key, :unknown_file)
    some(:purged(_)) => report(edit state, number, :dangling, key, :purged)
    some(:unattached | :attached | :orphan(_)) => {
      is_new = links.attach(edit state, tx, key)
      if is_new { report(edit state, number, :adopted, key) }
    }
  }
}

fn report(
  edit state: State,
  number: Int,
  kind: Report,
  key: LinkKey,
  reason: DanglingReason? = none,
) {
  (application, record, file) = key
  state.findings.put((application, number, kind.name, record, file), Finding { reason })
}
