// Takes a history's steps in the real code, on a State in memory and with no server. The store's
// rules read the policy, so a test that uses this has to give `real_policy` as its settings.
import error
import server/attachments
import server/saved_state { Tx }
import ./access
import ./files
import ./inventories { InventoryKey, Reference, References, Report }
import ./links { LinkKey }
import ./orphan_routes { OrphanFilter }
import ./paging { Wanted }
import ./policy { Policy }
import ./retention
import ./reviews
import ./state { State }
import ./history_steps { App, BatchSize, Record, Step, Use, grace_hours, hold_percent }
import ./sweep

pub data Real {
  state: State = State {},
  now: Moment = Moment.epoch(),
  ids: List<Text> = [],
  batches: List<List<Use>> = [],  // the links that each batch of the latest `:batch` step dropped
}

pub const real_policy = Policy { grace: 1h * grace_hours, hold_percent }

// Makes a change as the store would: a refusal saves nothing, and the rules are run on the rest.
fn Real.change(edit self, who: Str, role: Int, change: fn(edit State, Tx) fails error.Error) {
  var after = copy @state, tx = saved_state.fake_tx(who, @now, role)
  change(edit after, tx) catch e {
    expect 400 <= e.status < 500
    return
  }

  saved_state.run_rules(@state, after, edit tx)
  expect tx.broken_rule is none
  @state = after
}

pub fn size_of(file: Int) -> Int { 1 << file }

pub fn Real.with_files() -> Real {
  var real = Real {}, tx = saved_state.fake_tx("ann", Moment.epoch())
  for number in 0..=2 {
    id = files.add(edit real.state, edit tx, "a", "text/plain", attachments.fake_file())
    _ = real.state.files.update(id, file => { file.size = size_of(number) })
    real.ids.push(id)
  }

  real
}

fn Real.as_app(edit self, app: App, change: fn(edit State, Tx, Int) fails error.Error) {
  latest = inventories.latest_number(@state, app.name)
  @change(app.name, access.application_role, (state, tx) => change(edit state, tx, latest))
}

fn Real.as_operator(edit self, change: fn(edit State, Tx) fails error.Error) {
  @change("olga", access.operator_role, change)
}

fn Real.run_job(edit self, key: InventoryKey, step: fn(edit State, edit Tx, InventoryKey)) {
  var job_tx = saved_state.fake_tx("", @now)
  @change("", 0, (state, _) => step(edit state, edit job_tx, key))
}

fn Real.use_of(self, record: Str, id: Str) -> Use {
  Use {
    record: Record.from_name(record) else panic("an unknown record"),
    file: @ids.find(id) else panic("an unknown file"),
  }
}

pub fn Real.uses(self, keys: [LinkKey]) -> List<Use> {
  keys.map(((_, record, id)) => @use_of(record, id))
}

pub fn Real.reported(self, key: InventoryKey, report: Report) -> Set<Use> {
  keys = @state.findings.all().under((key.0, key.1, report.name)).keys()
  Set.of(keys.map(((_, _, _, record, id)) => @use_of(record, id)))
}

fn Real.is_applying(self, key: InventoryKey) -> Bool {
  @state.inventories.get(key)?.status is some(:applying(_))
}

// Returns the links that have gone.
fn Real.drop_batch(edit self, key: InventoryKey, size: BatchSize) -> List<Use> {
  had = @state.links.all().keys()
  @change("", 0, (state, tx) => sweep.drop_batch(edit state, tx, key, real_policy.grace, size))
  @uses(had.filter(link => not @state.links.has(link)))
}

pub fn Real.apply(edit self, step: Step) {
  ids = copy @ids
  match step {
    :attach(app, use) => @as_app(app, (state, tx, _) => {
      _ = links.attach(edit state, tx, (app.name, use.record.name, ids[use.file]), :attached)
    })
    :detach(app, use) => @as_app(app, (state, tx, _) => {
      links.detach(edit state, tx, use.record.name, ids[use.file], real_policy.grace)
    })
    :begin(app) => @as_app(app, (state, tx, _) => { _ = inventories.begin(edit state, tx) })
    :page(app, page, uses) => @as_app(app, (state, tx, latest) => {
      references: References =
        uses.map(use => Reference { record: use.record.name, file: ids[use.file] })
      inventories.add_page(edit state, tx, latest, page, references)
    })
    :finish(app, pages) => @as_app(app, (state, tx, latest) => {
      inventories.finish(edit state, tx, latest, pages, real_policy)
    })
    :whole_inventory(app, uses) => {
      @apply(:begin(app))
      @apply(:page(app, 1, uses))
      @apply(:finish(app, 1))
    }
    // Trying every inventory shows that only the held one can be decided.
    :review(app, decision) => for key in @state.inventories.all().under(app.name).keys() {
      @as_operator((state, tx) => reviews.decide(edit state, tx, key, decision))
    }
    :batch(app, size) => {
      @batches.clear()
      for key in @state.inventories.all().under(app.name).keys() {
        if not @is_applying(key) { continue }
        gone = @drop_batch(key, size)
        @batches.push(gone)
      }
    }
    :sweep => for key in @state.inventories.all().keys() {
      while @is_applying(key) { _ = @drop_batch(key, 2) }
    }
    :tidy => for (key, inventory) in @state.inventories.all().to_list() {
      if inventory.trim_at is not none { @run_job(key, retention.trim_batch) }
      if inventory.discard_at is not none { @run_job(key, retention.discard_batch) }
    }
    :hour_passes => @now += 1h
    :set_aside(file) => @as_operator((state, tx) => {
      files.set_aside_unattached(edit state, tx, ids[file], real_policy.grace)
    })
    :purge(file, without) => @as_operator((state, tx) => {
      _ = files.purge(edit state, tx, [ids[file]], without.map(app => "{app.name}"))
    })
  }
}

pub fn Real.listed(self, filter: OrphanFilter) -> List<Int> {
  page = orphan_routes.orphans(@state, filter, @now, Wanted {})
  page.items.map(item => @ids.find(item.id) else panic("an unknown file")).sorted()
}

// Leaves the links as they would be in data without backings.
pub fn Real.forget_backings(edit self) {
  for (key, link) in @state.links.all().to_list() {
    @state.links.put(key, links.Link { ..link, backing: none })
  }

  for group in @state.link_groups.all().keys() { @state.link_groups.remove(group) }
}

pub fn Real.latest_status(self, app: App) -> inventories.Status {
  inventories.find(@state, (app.name, inventories.latest_number(@state, app.name))).status
}
