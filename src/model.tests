// Runs generated histories through the real code and through a plain model of SPEC.md, and compares
// them after each step. The model has no stamps: each of its inventories copies the application's
// links when it begins, and crosses them off.
import error
import server/attachments
import server/saved_state { Tx }
import ./access
import ./files
import ./inventories { Reference, References }
import ./links
import ./policy { Policy }
import ./reviews { Decision }
import ./state { State }
import ./sweep

type App = billing | crm
type Record = first | second
type FileNumber = Int where 0 <= it <= 2
data Use { record: Record, file: FileNumber }
type Uses = List<Use> where it.size <= 4
type Page = Int where 1 <= it <= 2
type Pages = Int where 0 <= it <= 2

type Step =
  | attach(App, Use)
  | detach(App, Use)
  | begin(App)
  | page(App, Page, Uses)
  | finish(App, Pages)
  | whole_inventory(App, Uses)
  | review(App, Decision)
  | sweep
  | hour_passes
  | set_aside(FileNumber)
  | purge(FileNumber)

const grace_hours = 2
const hold_percent = 50

type Stage = open | abandoned | held | rejected | superseded | applying | applied

data ModelInventory {
  app: App,
  stage: Stage = :open,
  pages: Map<Int, List<Use>> = Map(),
  had: Set<Use>,          // the links that it began with, while they last
  unaccounted: Set<Use>,  // those of them that nobody has mentioned since
  dangling: Set<Use> = Set(),
}

type Fate = unattached | attached | orphan(since_hour: Int) | purged

type Model {
  hour: Int = 0,
  fates: List<Fate> = [:unattached, :unattached, :unattached],
  links: Set<(App, Use)> = Set(),
  inventories: List<ModelInventory> = [],
}

fn Model.mention(edit self, app: App, use: Use) -> Bool {
  if @fates[use.file] is :purged { return false }
  @links.add((app, use))
  @fates[use.file] = :attached
  for edit inventory in @inventories {
    if inventory.app == app { inventory.unaccounted.retain(other => other != use) }
  }

  true
}

fn Model.let_go(edit self, app: App, use: Use) {
  if not @links.has((app, use)) { return }
  @links.retain(link => link != (app, use))
  if not @links.any(((_, other)) => other.file == use.file) { @fates[use.file] = :orphan(@hour) }
  for edit inventory in @inventories {
    if inventory.app != app { continue }
    inventory.had.retain(other => other != use)
    inventory.unaccounted.retain(other => other != use)
  }
}

fn Model.find(self, app: App, stage: Stage) -> Int? {
  @inventories.find_where(inventory => inventory.app == app and inventory.stage == stage)
}

fn Model.begin(edit self, app: App) {
  if @find(app, :open) is some(at) { @inventories[at].stage = :abandoned }
  had = Set.of(@links.filter_map(((owner, use)) => if owner == app { some(use) } else { none }))
  @inventories.push(ModelInventory { app, had, unaccounted: had })
}

fn Model.page(edit self, app: App, page: Int, uses: [Use]) {
  at = @find(app, :open) else return
  if @inventories[at].pages.has(page) { return }
  @inventories[at].pages[page] = copy uses
  for use in uses {
    if not @mention(app, use) { @inventories[at].dangling.add(use) }
  }
}

fn Model.finish(edit self, app: App, pages: Int) {
  at = @find(app, :open) else return
  if @inventories[at].pages.keys().sorted() != List.filled_by(pages, i => i + 1) { return }
  if @find(app, :held) is some(older) { @inventories[older].stage = :superseded }
  edit inventory = @inventories[at]
  inventory.stage = if inventory.unaccounted.size * 2 > inventory.had.size {
    :held
  } else {
    :applying
  }
}

fn Model.sweep(edit self) {
  for at in 0..@inventories.size {
    if @inventories[at].stage != :applying { continue }
    for use in @inventories[at].unaccounted.keys() { @let_go(@inventories[at].app, use) }
    @inventories[at].stage = :applied
  }
}

fn Model.apply(edit self, step: Step) {
  match step {
    :attach(app, use) => _ = @mention(app, use)
    :detach(app, use) => @let_go(app, use)
    :begin(app) => @begin(app)
    :page(app, page, uses) => @page(app, page, uses)
    :finish(app, pages) => @finish(app, pages)
    :whole_inventory(app, uses) => {
      @begin(app)
      @page(app, 1, uses)
      @finish(app, 1)
    }
    :review(app, decision) => if @find(app, :held) is some(at) {
      @inventories[at].stage = if decision == :approve { :applying } else { :rejected }
    }
    :sweep => @sweep()
    :hour_passes => @hour += 1
    :set_aside(file) => if @fates[file] is :unattached { @fates[file] = :orphan(@hour) }
    :purge(file) => if @fates[file] is :orphan(since) and @hour - since >= grace_hours {
      @fates[file] = :purged
    }
  }
}

type Real { state: State = State {}, now: Moment = Moment.epoch(), ids: List<Text> = [] }

const real_policy = Policy { grace: 1h * grace_hours, hold_percent }

// Makes a change as the store would: a refusal saves nothing, and the rules are run on the rest.
fn Real.change(edit self, who: Str, role: Int, change: fn(edit State, Tx) fails error.Error) {
  var after = copy @state, tx = saved_state.fake_tx(who, @now, role)
  change(edit after, tx) catch e {
    expect 400 <= e.status < 500
    return
  }

  saved_state.run_rules(@state, after, edit tx)
  expect tx.broken_rule is none
  @state = after
}

fn Real.with_files() -> Real {
  var real = Real {}, tx = saved_state.fake_tx("ann", Moment.epoch())
  for _ in 0..3 {
    real.ids.push(files.add(edit real.state, edit tx, "a", "text/plain", attachments.fake_file()))
  }

  real
}

fn Real.as_app(edit self, app: App, change: fn(edit State, Tx, Int) fails error.Error) {
  latest = inventories.latest_number(@state, app.name)
  @change(app.name, access.application_role, (state, tx) => change(edit state, tx, latest))
}

fn Real.as_operator(edit self, change: fn(edit State, Tx) fails error.Error) {
  @change("olga", access.operator_role, change)
}

fn Real.apply(edit self, step: Step) {
  ids = copy @ids
  match step {
    :attach(app, use) => @as_app(app, (state, tx, _) => {
      _ = links.attach(edit state, tx, (app.name, use.record.name, ids[use.file]))
    })
    :detach(app, use) => @as_app(app, (state, tx, _) => {
      links.detach(edit state, tx, use.record.name, ids[use.file], real_policy.grace)
    })
    :begin(app) => @as_app(app, (state, tx, _) => { _ = inventories.begin(edit state, tx) })
    :page(app, page, uses) => @as_app(app, (state, tx, latest) => {
      references: References =
        uses.map(use => Reference { record: use.record.name, file: ids[use.file] })
      inventories.add_page(edit state, tx, latest, page, references)
    })
    :finish(app, pages) => @as_app(app, (state, tx, latest) => {
      inventories.finish(edit state, tx, latest, pages, real_policy)
    })
    :whole_inventory(app, uses) => {
      @apply(:begin(app))
      @apply(:page(app, 1, uses))
      @apply(:finish(app, 1))
    }
    // Trying every inventory shows that only the held one can be decided.
    :review(app, decision) => for key in @state.inventories.all().under(app.name).keys() {
      @as_operator((state, tx) => reviews.decide(edit state, tx, key, decision))
    }
    :sweep => for key in @state.inventories.all().keys() {
      while @state.inventories.get(key)?.status is some(:applying(_)) {
        @change("", 0, (state, tx) => sweep.drop_batch(edit state, tx, key, real_policy.grace, 2))
      }
    }
    :hour_passes => @now += 1h
    :set_aside(file) => @as_operator((state, tx) => {
      files.set_aside_unattached(edit state, tx, ids[file], real_policy.grace)
    })
    :purge(file) => @as_operator((state, tx) => { _ = files.purge(edit state, tx, [ids[file]]) })
  }
}

fn expect_same(real: Real, model: Model) {
  for at, fate in model.fates {
    file = real.state.files.get(real.ids[at]) else panic("a file's row is gone")
    expect file.status.name == fate.name and (file.contents is none) == (fate is :purged)
  }

  expect real.state.links.size() == model.links.size
  for (app, use) in model.links {
    expect real.state.links.has((app.name, use.record.name, real.ids[use.file]))
  }

  for app in App.all {
    for at, expected in model.inventories.filter(inventory => inventory.app == app) {
      expect real.state.inventories.get((app.name, at + 1))?.status.name
        == some(expected.stage.name)
      expect real.state.findings.count_under((app.name, at + 1, "dangling"))
        == expected.dangling.size
    }
  }
}

// The first steps make sure that every history is long enough to reach a purge.
test "the store agrees with a plain model" (first: [Step; 60], rest: List<Step>) {
  var real = Real.with_files(), model = Model {}
  for step in copy first[..] + rest {
    real.apply(step)
    model.apply(step)
    expect_same(real, model)
  }
}
