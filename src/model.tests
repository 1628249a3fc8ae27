// Runs generated histories through the real code and through a plain model of SPEC.md, and compares
// them after each step. The model has no stamps: each of its inventories copies the application's
// links when it begins, and crosses them off.
import error
import settings
import server/attachments
import server/saved_state { Tx }
import ./access
import ./app_routes
import ./file_routes
import ./files
import ./inventories { InventoryKey, Reference, References, Report }
import ./inventory_routes
import ./links { LinkKey }
import ./orphan_routes { OrphanFilter }
import ./paging { Wanted }
import ./policy { Policy }
import ./retention
import ./reviews { Decision }
import ./state { State }
import ./sweep

type App = billing | crm
type Record = first | second
type FileNumber = Int where 0 <= it <= 2
data Use { record: Record, file: FileNumber }
type Uses = List<Use> where it.size <= 4
type Without = List<App> where it.size <= 2
type Page = Int where 1 <= it <= 2
type Pages = Int where 0 <= it <= 2
type BatchSize = Int where 1 <= it <= 2

type Step =
  | attach(App, Use)
  | detach(App, Use)
  | begin(App)
  | page(App, Page, Uses)
  | finish(App, Pages)
  | whole_inventory(App, Uses)
  | review(App, Decision)
  | batch(App, BatchSize)  // Each of its accepted inventories drops one batch.
  | sweep                  // Every accepted inventory is applied to its end.
  | tidy                   // The rows of old inventories are removed.
  | hour_passes
  | set_aside(FileNumber)
  | purge(FileNumber, Without)

const grace_hours = 2
const hold_percent = 50
const inventories_kept = 30

type Stage = open | abandoned | held | rejected | superseded | applying | applied

data Counts { compared: Int, missing: Int, vouched: Int? }

data ModelInventory {
  app: App,
  begun_hour: Int,
  stage: Stage = :open,
  pages: Map<Int, List<Use>> = Map(),
  baseline: Int,
  had: Set<Use>,  // the links that it began with, while they last
  unaccounted: Set<Use>,  // those of them that nobody has mentioned since
  counts: Counts? = none,  // as they were when it was finished
  backed: Set<Use> = Set(),  // the links that it listed, or that were attached since it began
  counted: Set<Use> = Set(),  // those of `had` that were vouched for when they were mentioned
  counted_on_approval: Set<Use> = Set(),  // those that the held inventory had backed by then
  answers: Set<Int>,  // the files that waited on it when it began, while those waits last
  dangling: Set<Use> = Set(),
  adopted: Set<Use> = Set(),
  dropped: Set<Use> = Set(),
  drop_hours: List<Int> = [],
  is_brief: Bool = false,
  is_discarded: Bool = false,
}

type Fate = unattached | attached | orphan(since_hour: Int) | purged(unconfirmed_by: List<Text>)

type Model {
  hour: Int = 0,
  fates: List<Fate> = [:unattached, :unattached, :unattached],
  links: Set<(App, Use)> = Set(),
  vouched: Set<(App, Use)> = Set(),  // those backed by their application's last accepted inventory
  waits: Set<(App, Int)> = Set(),
  inventories: List<ModelInventory> = [],
}

fn Model.mention(edit self, app: App, use: Use) -> Bool {
  if @fates[use.file] is :purged(_) { return false }
  @links.add((app, use))
  @fates[use.file] = :attached
  @end_wait(app, use.file)
  if @find(app, :open) is some(at) and @inventories[at].unaccounted.has(use) {
    if @vouched.has((app, use)) { @inventories[at].counted.add(use) }
    if @find(app, :held) is some(held) and @inventories[held].backed.has(use) {
      @inventories[at].counted_on_approval.add(use)
    }
  }

  for edit inventory in @inventories {
    if inventory.app == app { inventory.unaccounted.retain(other => other != use) }
  }

  true
}

fn Model.attach(edit self, app: App, use: Use) {
  if not @mention(app, use) { return }
  @vouched.add((app, use))
  for edit inventory in @inventories {
    if inventory.app == app { inventory.backed.add(use) }
  }
}

fn Model.end_wait(edit self, app: App, file: Int) {
  @waits.retain(wait => wait != (app, file))
  for edit inventory in @inventories {
    if inventory.app == app { inventory.answers.retain(other => other != file) }
  }
}

fn Model.waiting_on(self, file: Int) -> List<Text> {
  App.all.filter(app => @waits.has((app, file))).map(app => "{app.name}")
}

fn Model.accept(edit self, at: Int) {
  @inventories[at].stage = :applying
  app = @inventories[at].app
  for file in @inventories[at].answers.keys() { @end_wait(app, file) }
  @vouched.retain(((owner, _)) => owner != app)
  for use in @inventories[at].backed.keys() { @vouched.add((app, use)) }
  if @find(app, :open) is some(open) {
    edit later = @inventories[open]
    later.counted.add_all(later.counted_on_approval)
  }
}

fn Model.let_go(edit self, app: App, use: Use) {
  if not @links.has((app, use)) { return }
  @links.retain(link => link != (app, use))
  @vouched.retain(link => link != (app, use))
  if not @links.any(((_, other)) => other.file == use.file) { @fates[use.file] = :orphan(@hour) }
  if not @links.any(((owner, other)) => owner == app and other.file == use.file) {
    @waits.add((app, use.file))
  }

  for edit inventory in @inventories {
    if inventory.app != app { continue }
    inventory.had.retain(other => other != use)
    inventory.backed.retain(other => other != use)
    inventory.unaccounted.retain(other => other != use)
  }
}

fn Model.find(self, app: App, stage: Stage) -> Int? {
  @inventories.find_where(inventory => inventory.app == app and inventory.stage == stage)
}

fn Model.begin(edit self, app: App) {
  if @find(app, :open) is some(at) { @inventories[at].stage = :abandoned }
  had = Set.of(@links.filter_map(((owner, use)) => if owner == app { some(use) } else { none }))
  previous = @inventories.last_where(inventory => inventory.app == app)
  baseline = if previous is some(it) and it.stage is not :applying | :applied {
    min(it.baseline, had.size)
  } else {
    had.size
  }

  answers = Set.of(@waits.filter_map(((on, file)) => if on == app { some(file) } else { none }))
  @inventories.push(ModelInventory {
    app,
    begun_hour: @hour,
    baseline,
    had,
    unaccounted: had,
    answers,
  })

  now = @hour
  var newer = @inventories.count(inventory => inventory.app == app)
  for edit inventory in @inventories {
    if inventory.app != app { continue }
    newer -= 1
    if newer < inventories_kept or inventory.stage is :held | :applying { continue }
    if inventory.drop_hours.all(hour => now - hour >= 2 * grace_hours) {
      inventory.is_discarded = true
    } else {
      inventory.is_brief = true
    }
  }
}

fn Model.page(edit self, app: App, page: Int, uses: [Use]) {
  at = @find(app, :open) else return
  if @inventories[at].pages.has(page) { return }
  @inventories[at].pages[page] = copy uses
  for use in uses {
    was_linked = @links.has((app, use))
    if not @mention(app, use) {
      @inventories[at].dangling.add(use)
      continue
    }

    @inventories[at].backed.add(use)
    if not was_linked { @inventories[at].adopted.add(use) }
  }
}

// A link that an accepted inventory has yet to drop counts too.
fn Model.counts_in_share(self, inventory: ModelInventory, use: Use) -> Bool {
  if not inventory.unaccounted.has(use) { return inventory.counted.has(use) }
  @vouched.has((inventory.app, use)) or @inventories.any(it => {
    it.app == inventory.app and it.stage == :applying and it.unaccounted.has(use)
  })
}

fn Model.finish(edit self, app: App, pages: Int) {
  at = @find(app, :open) else return
  if @inventories[at].pages.keys().sorted() != List.filled_by(pages, i => i + 1) { return }
  if @find(app, :held) is some(older) { @inventories[older].stage = :superseded }
  vouched = @inventories[at].had.count(use => @counts_in_share(@inventories[at], use))
  edit inventory = @inventories[at]
  missing = inventory.unaccounted.size
  inventory.counts = Counts { compared: inventory.had.size, missing, vouched }
  if missing * 2 > min(vouched, inventory.baseline) { inventory.stage = :held } else { @accept(at) }
}

fn Model.drop(edit self, at: Int, use: Use) {
  @inventories[at].dropped.add(use)
  @inventories[at].drop_hours.push(@hour)
  @let_go(@inventories[at].app, use)
}

fn Model.sweep(edit self) {
  for at in 0..@inventories.size {
    if @inventories[at].stage != :applying { continue }
    for use in @inventories[at].unaccounted.keys() { @drop(at, use) }
    @inventories[at].stage = :applied
  }
}

// The spec doesn't say which links go first. So the model is told which ones each of the real
// batches took, and expects a full batch of those that were unaccounted for.
fn Model.batch(edit self, app: App, size: BatchSize, batches: [List<Use>]) {
  var done = 0
  for at in 0..@inventories.size {
    if @inventories[at].app != app or @inventories[at].stage != :applying { continue }
    taken = batches[done]
    done += 1
    expect taken.size == min(size, @inventories[at].unaccounted.size)
    for use in taken {
      expect @inventories[at].unaccounted.has(use)
      @drop(at, use)
    }

    if taken.size < size { @inventories[at].stage = :applied }
  }

  expect done == batches.size
}

fn Model.may_purge(self, file: Int, without: [App]) -> Bool {
  @fates[file] is :orphan(since)
    and @hour - since >= grace_hours
    and App.all.all(app => without.has(app) or not @waits.has((app, file)))
}

fn Model.apply(edit self, step: Step, batches: [List<Use>]) {
  match step {
    :attach(app, use) => @attach(app, use)
    :detach(app, use) => @let_go(app, use)
    :begin(app) => @begin(app)
    :page(app, page, uses) => @page(app, page, uses)
    :finish(app, pages) => @finish(app, pages)
    :whole_inventory(app, uses) => {
      @begin(app)
      @page(app, 1, uses)
      @finish(app, 1)
    }
    :review(app, decision) => if @find(app, :held) is some(at) {
      if decision == :approve { @accept(at) } else { @inventories[at].stage = :rejected }
    }
    :batch(app, size) => @batch(app, size, batches)
    :sweep => @sweep()
    :tidy => {}
    :hour_passes => @hour += 1
    :set_aside(file) => if @fates[file] is :unattached { @fates[file] = :orphan(@hour) }
    :purge(file, without) => if @may_purge(file, without) {
      @fates[file] = :purged(@waiting_on(file))
      for app in App.all { @end_wait(app, file) }
    }
  }
}

type Real {
  state: State = State {},
  now: Moment = Moment.epoch(),
  ids: List<Text> = [],
  batches: List<List<Use>> = [],  // the links that each batch of the latest `:batch` step dropped
}

const real_policy = Policy { grace: 1h * grace_hours, hold_percent }

with settings.Given = settings.give(real_policy)

// Makes a change as the store would: a refusal saves nothing, and the rules are run on the rest.
fn Real.change(edit self, who: Str, role: Int, change: fn(edit State, Tx) fails error.Error) {
  var after = copy @state, tx = saved_state.fake_tx(who, @now, role)
  change(edit after, tx) catch e {
    expect 400 <= e.status < 500
    return
  }

  saved_state.run_rules(@state, after, edit tx)
  expect tx.broken_rule is none
  @state = after
}

fn size_of(file: Int) -> Int { 1 << file }

fn Real.with_files() -> Real {
  var real = Real {}, tx = saved_state.fake_tx("ann", Moment.epoch())
  for number in 0..=2 {
    id = files.add(edit real.state, edit tx, "a", "text/plain", attachments.fake_file())
    _ = real.state.files.update(id, file => { file.size = size_of(number) })
    real.ids.push(id)
  }

  real
}

fn Real.as_app(edit self, app: App, change: fn(edit State, Tx, Int) fails error.Error) {
  latest = inventories.latest_number(@state, app.name)
  @change(app.name, access.application_role, (state, tx) => change(edit state, tx, latest))
}

fn Real.as_operator(edit self, change: fn(edit State, Tx) fails error.Error) {
  @change("olga", access.operator_role, change)
}

fn Real.run_job(edit self, key: InventoryKey, step: fn(edit State, edit Tx, InventoryKey)) {
  var job_tx = saved_state.fake_tx("", @now)
  @change("", 0, (state, _) => step(edit state, edit job_tx, key))
}

fn Real.use_of(self, record: Str, id: Str) -> Use {
  Use {
    record: Record.from_name(record) else panic("an unknown record"),
    file: @ids.find(id) else panic("an unknown file"),
  }
}

fn Real.uses(self, keys: [LinkKey]) -> List<Use> {
  keys.map(((_, record, id)) => @use_of(record, id))
}

fn Real.reported(self, key: InventoryKey, report: Report) -> Set<Use> {
  keys = @state.findings.all().under((key.0, key.1, report.name)).keys()
  Set.of(keys.map(((_, _, _, record, id)) => @use_of(record, id)))
}

fn Real.is_applying(self, key: InventoryKey) -> Bool {
  @state.inventories.get(key)?.status is some(:applying(_))
}

// Returns the links that have gone.
fn Real.drop_batch(edit self, key: InventoryKey, size: BatchSize) -> List<Use> {
  had = @state.links.all().keys()
  @change("", 0, (state, tx) => sweep.drop_batch(edit state, tx, key, real_policy.grace, size))
  @uses(had.filter(link => not @state.links.has(link)))
}

fn Real.apply(edit self, step: Step) {
  ids = copy @ids
  match step {
    :attach(app, use) => @as_app(app, (state, tx, _) => {
      _ = links.attach(edit state, tx, (app.name, use.record.name, ids[use.file]), :attached)
    })
    :detach(app, use) => @as_app(app, (state, tx, _) => {
      links.detach(edit state, tx, use.record.name, ids[use.file], real_policy.grace)
    })
    :begin(app) => @as_app(app, (state, tx, _) => { _ = inventories.begin(edit state, tx) })
    :page(app, page, uses) => @as_app(app, (state, tx, latest) => {
      references: References =
        uses.map(use => Reference { record: use.record.name, file: ids[use.file] })
      inventories.add_page(edit state, tx, latest, page, references)
    })
    :finish(app, pages) => @as_app(app, (state, tx, latest) => {
      inventories.finish(edit state, tx, latest, pages, real_policy)
    })
    :whole_inventory(app, uses) => {
      @apply(:begin(app))
      @apply(:page(app, 1, uses))
      @apply(:finish(app, 1))
    }
    // Trying every inventory shows that only the held one can be decided.
    :review(app, decision) => for key in @state.inventories.all().under(app.name).keys() {
      @as_operator((state, tx) => reviews.decide(edit state, tx, key, decision))
    }
    :batch(app, size) => {
      @batches.clear()
      for key in @state.inventories.all().under(app.name).keys() {
        if not @is_applying(key) { continue }
        gone = @drop_batch(key, size)
        @batches.push(gone)
      }
    }
    :sweep => for key in @state.inventories.all().keys() {
      while @is_applying(key) { _ = @drop_batch(key, 2) }
    }
    :tidy => for (key, inventory) in @state.inventories.all().to_list() {
      if inventory.trim_at is not none { @run_job(key, retention.trim_batch) }
      if inventory.discard_at is not none { @run_job(key, retention.discard_batch) }
    }
    :hour_passes => @now += 1h
    :set_aside(file) => @as_operator((state, tx) => {
      files.set_aside_unattached(edit state, tx, ids[file], real_policy.grace)
    })
    :purge(file, without) => @as_operator((state, tx) => {
      _ = files.purge(edit state, tx, [ids[file]], without.map(app => "{app.name}"))
    })
  }
}

fn Real.listed(self, filter: OrphanFilter) -> List<Int> {
  page = orphan_routes.orphans(@state, filter, @now, Wanted {})
  page.items.map(item => @ids.find(item.id) else panic("an unknown file")).sorted()
}

const file_numbers: List<Int> = [0, 1, 2]

fn expect_same(real: Real, model: Model) {
  for at, fate in model.fates {
    file = real.state.files.get(real.ids[at]) else panic("a file's row is gone")
    expect file.status.name == fate.name and (file.contents is none) == (fate is :purged(_))
    if fate is :purged(unconfirmed_by) {
      expect file.status is :purged(purge) and purge.unconfirmed_by == unconfirmed_by
    }

    if fate is :orphan(since_hour) {
      expect file.status is :orphan(orphan)
        and orphan.grace_ends == Moment.epoch() + 1h * (since_hour + grace_hours)
      expect file_routes.operator_view(real.state, real.ids[at], file).orphan?.waiting_on
        == model.waiting_on(at)
    }
  }

  expect real.listed(OrphanFilter { only_purgeable: true })
    == file_numbers.filter(file => model.may_purge(file, []))

  expect real.state.links.size() == model.links.size
  for (app, use) in model.links {
    expect real.state.links.has((app.name, use.record.name, real.ids[use.file]))
  }

  for app in App.all {
    expect_same_application(real, model, app)
    for at, expected in model.inventories.filter(inventory => inventory.app == app) {
      expect_same_inventory(real, (app.name, at + 1), expected)
    }
  }
}

fn expect_same_application(real: Real, model: Model, app: App) {
  waiting =
    file_numbers.filter(file => model.fates[file] is :orphan(_) and model.waits.has((app, file)))
  expect real.listed(OrphanFilter { waiting_on: app.name }) == waiting

  own_list = app_routes.waiting_files(real.state, app.name, Wanted {}).items
  expect own_list.map(item => (item.id, item.size))
    == file_numbers
      .filter(file => model.waits.has((app, file)))
      .map(file => (real.ids[file], size_of(file)))
      .sorted()

  owned = model.links.count(((owner, _)) => owner == app)
  own = model.inventories.filter(inventory => inventory.app == app)
  shown = app_routes.applications(real.state, Wanted {}).items.filter(item => item.app == app.name)
  expect shown.size == Int(owned > 0 or not own.is_empty() or not waiting.is_empty())
  for item in shown {
    expect (item.links, item.waiting.files) == (owned, waiting.size)
    expect item.waiting.bytes == waiting.sum(file => size_of(file))
    expect item.last_accepted.map(it => (it.number, it.begun_at))
      == own
        .find_last_where(it => it.stage is :applying | :applied)
        .map(at => (at + 1, Moment.epoch() + 1h * own[at].begun_hour))
  }
}

fn expect_same_inventory(real: Real, key: InventoryKey, expected: ModelInventory) {
  if expected.is_discarded {
    expect inventories.find(real.state, key) fails error.Error { status: 404, .. }
    return
  }

  inventory = inventories.find(real.state, key)
  expect inventory.status.name == expected.stage.name and inventory.baseline == expected.baseline
  expect inventory.references == expected.pages.values().sum(uses => uses.size)
  expect inventory.finish.map(it => Counts {
    compared: it.compared,
    missing: it.missing,
    vouched: it.vouched,
  }) == expected.counts

  shown = inventory_routes.details(real.state, key)
  expect (shown.pages, shown.dangling, shown.adopted, shown.dropped)
    == (expected.pages.size, expected.dangling.size, expected.adopted.size, expected.dropped.size)

  for (report, uses) in [
    (Report.dangling, expected.dangling),
    (Report.adopted, expected.adopted),
    (Report.dropped, expected.dropped),
  ] {
    if expected.is_brief and report != :dropped {
      expect inventories.check_report(real.state, key, report) fails error.Error { status: 410, .. }
    } else {
      inventories.check_report(real.state, key, report)
      expect real.reported(key, report) == uses
    }
  }

  expect Set.of(real.uses(links.unconfirmed(real.state, key.0, key.1).keys()))
    == expected.unaccounted

  // Whoever approved it by its count is never surprised by more.
  expect real.reported(key, :dropped).size <= (inventory.finish?.missing else 0)
}

// Leaves the links as a release without backings would have saved them.
fn Real.forget_backings(edit self) {
  for (key, link) in @state.links.all().to_list() {
    @state.links.put(key, links.Link { ..link, backing: none })
  }

  for group in @state.link_groups.all().keys() { @state.link_groups.remove(group) }
}

fn expect_agreement(steps: [Step], upgrade_at: Int? = none) {
  var real = Real.with_files(), model = Model {}
  for at, step in steps {
    if upgrade_at == some(at) { real.forget_backings() }
    real.apply(step)
    model.apply(step, real.batches)
    expect_same(real, model)
  }
}

// The first steps make sure that every history is long enough to reach a purge.
test "the store agrees with a plain model" (first: [Step; 60], rest: List<Step>) {
  expect_agreement(copy first[..] + rest)
}

// Few generated histories have a long sweep, so this one starts with one of six batches.
test "the store agrees with the model whatever comes between batches" (gaps: [[Step; 3]; 6]) {
  var steps = List<Step>()
  for record in Record.all {
    for file in 0..=2 { steps.push(:attach(:billing, Use { record, file })) }
  }

  steps.push(:whole_inventory(:billing, []))
  steps.push(:review(:billing, :approve))
  for gap in gaps {
    steps.push(:batch(:billing, 1))
    steps.extend(gap.filter(step => step is not :sweep))
  }

  steps.push(:sweep)
  expect_agreement(steps)
}

test "the store agrees with the model on which old inventories are discarded" {
  first_steps: List<Step> = [
    :attach(:billing, Use { record: :first, file: 0 }),
    :whole_inventory(:billing, []),
    each(Step.hour_passes, :review(:billing, :approve), :review(:billing, :reject)),
  ]

  expect_agreement(first_steps + List.filled(inventories_kept + 1, Step.begin(:billing)))
}

// Few generated histories have 30 inventories, so this one goes on from where billing's first is
// about to be old, and lets its protection run out an hour at a time.
test "the store agrees with the model as old inventories age" (
  first: [Step; 12],
  gaps: [[Step; 3]; 6],
) {
  var steps = List<Step>()
  for file in 0..=2 { steps.push(:attach(:billing, Use { record: :first, file })) }
  steps.push(:whole_inventory(:billing, [Use { record: :second, file: 0 }]))
  steps.push(:review(:billing, :approve))
  steps.push(:batch(:billing, 1))
  steps.extend(first)
  steps.append(List.filled(inventories_kept - 1, Step.begin(:billing)))
  for gap in gaps {
    steps.push(:begin(:billing))
    steps.extend(gap)
    steps.push(:hour_passes)
  }

  expect_agreement(steps)
}

type Ending = unfinished | finished | rejected
data Attempt { uses: Uses, ending: Ending }

fn Real.latest_status(self, app: App) -> inventories.Status {
  inventories.find(@state, (app.name, inventories.latest_number(@state, app.name))).status
}

fn is_held_after(real: Real, uses: Uses) -> Bool {
  var after = copy real
  after.apply(:whole_inventory(:billing, uses))
  after.latest_status(:billing) is :held
}

// This doesn't use the model, which has the same idea of what's suspicious as the code.
test "inventories that aren't accepted never help another past the review" (
  history: [Step; 20],
  attempts: [Attempt; 3],
  uses: Uses,
) {
  var real = Real.with_files()
  for step in history { real.apply(step) }
  if not is_held_after(real, uses) { return }

  for attempt in attempts {
    real.apply(:begin(:billing))
    real.apply(:page(:billing, 1, attempt.uses))
    if attempt.ending != :unfinished { real.apply(:finish(:billing, 1)) }
    if attempt.ending == :rejected { real.apply(:review(:billing, :reject)) }
    if real.latest_status(:billing) is :applying(_) { return }
    expect is_held_after(real, uses)
  }
}

// Whether each of an application's six possible links is meant. Drawn lists of them are too short.
type Choice = [Bool; 6]

fn chosen(choice: Choice, record: Record) -> Uses {
  file_numbers.filter(file => choice[Int(record) * 3 + file]).map(file => Use { record, file })
}

fn all_chosen(choice: Choice) -> List<Use> { chosen(choice, :first) + chosen(choice, :second) }

fn pages_of(choice: Choice) -> List<Step> {
  [:page(:billing, 1, chosen(choice, :first)), :page(:billing, 2, chosen(choice, :second))]
}

type Event = attach(Use) | detach(Choice) | approve | approve_and_sweep

fn steps_of(event: Event) -> List<Step> {
  match event {
    :attach(use) => [:attach(:billing, use)]
    :detach(choice) => all_chosen(choice).map(use => Step.detach(:billing, use))
    :approve => [:review(:billing, :approve)]
    :approve_and_sweep => [:review(:billing, :approve), :sweep]
  }
}

// Few generated histories have a link that several inventories list while one of them is held.
test "the store agrees with the model on which links are vouched for" (
  attached: Choice,
  rounds: [(Event, Choice, Event, Ending); 12],
) {
  var steps = all_chosen(attached).map(use => Step.attach(:billing, use))
  upgrade_at: Int? = each(none, some(steps.size))
  for (before_pages, listed, after_pages, ending) in rounds {
    steps.push(:begin(:billing))
    steps.append(steps_of(before_pages) + pages_of(listed) + steps_of(after_pages))
    if ending != :unfinished { steps.push(:finish(:billing, 2)) }
    if ending == :rejected { steps.push(:review(:billing, :reject)) }
  }

  expect_agreement(steps, upgrade_at)
}

test "an earlier release's good links take no more room for being listed after a broken export" {
  var real = Real.with_files()
  good: Uses = [Use { record: :first, file: 0 }, Use { record: :first, file: 1 }]
  real.apply(:whole_inventory(:billing, good))
  real.forget_backings()
  real.apply(:whole_inventory(:billing, [Use { record: :second, file: 2 }]))
  real.apply(:review(:billing, :reject))
  real.apply(:whole_inventory(:billing, good))
  expect real.state.links.all().to_list().count(((_, link)) => link.backing is none) == 2
}

// Two stores that differ only in that `other` has also been sent inventories that weren't accepted.
type Twins { plain: Real, other: Real }

fn Twins.apply(edit self, steps: [Step]) {
  for step in steps {
    @plain.apply(step)
    @other.apply(step)
  }
}

fn Twins.undergo(edit self, event: Event) {
  is_review = event is :approve | :approve_and_sweep
  if not is_review or held_key(@plain) == held_key(@other) { @apply(steps_of(event)) }
}

fn held_key(real: Real) -> InventoryKey? {
  real.state.inventories.find(it => it.held, "billing").map(((key, _)) => key)
}

// Sends an inventory to `other` alone, unless it would be accepted.
fn Twins.attempt(edit self, listed: Choice, ending: Ending) {
  var after = copy @other
  after.apply(:begin(:billing))
  for step in pages_of(listed) { after.apply(step) }
  if ending != :unfinished { after.apply(:finish(:billing, 2)) }
  if ending == :rejected { after.apply(:review(:billing, :reject)) }
  if after.latest_status(:billing) is not :applying(_) { @other = after }
}

// Links come and go between and after the attempts, and while the last inventory is open.
data Story {
  attached: Choice,
  first: Choice?,
  attempts: [(Choice, Ending, Event); 2],
  last: Choice,
  while_open: (Event, Event),
}

fn expect_no_help(story: Story) {
  Story { attached, first, attempts, last, while_open } = story
  empty = Real.with_files()
  var twins = Twins { plain: copy empty, other: empty }
  twins.apply(all_chosen(attached).map(use => Step.attach(:billing, use)))
  if first is some(listed) {
    twins.apply([:begin(:billing)])
    twins.apply(pages_of(listed) + [:finish(:billing, 2)])
  }

  for (attempt, ending, event) in attempts {
    twins.attempt(attempt, ending)
    twins.undergo(event)

    // A broken export tends to list the same again.
    for listed in [attempt, last] {
      var next = copy twins
      next.apply([:begin(:billing)])
      next.undergo(while_open.0)
      next.apply(pages_of(listed))
      next.undergo(while_open.1)
      next.apply([:finish(:billing, 2)])
      if next.plain.latest_status(:billing) is :held {
        expect next.other.latest_status(:billing) is :held
      }
    }
  }
}

// Few stories have an inventory that's near the limit, so each run tries several.
test "an inventory that's held is still held if others were sent first and not accepted" (
  stories: [Story; 10],
) {
  for story in stories { expect_no_help(story) }
}

test "a baseline falls with the links, so adoptions can't make up for those that have gone" {
  var real = Real.with_files()
  for file in 0..=1 { real.apply(:attach(:billing, Use { record: :first, file })) }
  real.apply(:begin(:billing))
  real.apply(:detach(:billing, Use { record: :first, file: 1 }))
  uses: Uses = [Use { record: :second, file: 2 }]
  real.apply(:whole_inventory(:billing, uses))
  expect real.latest_status(:billing) is :held and is_held_after(real, uses)
}
