// A plain model of SPEC.md, which calls none of the real code. It has no stamps: each of its
// inventories copies the application's links when it begins, and crosses them off. agreement.tests
// compares it with the real code.
import ./history_steps { App, BatchSize, Step, Use, grace_hours }

pub const inventories_kept = 30

pub type Stage = open | abandoned | held | rejected | superseded | applying | applied

pub data Counts { compared: Int, missing: Int, vouched: Int? }

pub data ModelInventory {
  app: App,
  begun_hour: Int,
  stage: Stage = :open,
  pages: Map<Int, List<Use>> = Map(),
  baseline: Int,
  had: Set<Use>,  // the links that it began with, while they last
  unaccounted: Set<Use>,  // those of them that nobody has mentioned since
  counts: Counts? = none,  // as they were when it was finished
  backed: Set<Use> = Set(),  // the links that it listed, or that were attached since it began
  counted: Set<Use> = Set(),  // those of `had` that were vouched for when they were mentioned
  counted_on_approval: Set<Use> = Set(),  // those that the held inventory had backed by then
  answers: Set<Int>,  // the files that waited on it when it began, while those waits last
  dangling: Set<Use> = Set(),
  adopted: Set<Use> = Set(),
  dropped: Set<Use> = Set(),
  drop_hours: List<Int> = [],
  is_brief: Bool = false,
  is_discarded: Bool = false,
}

pub type Fate = unattached | attached | orphan(since_hour: Int) | purged(unconfirmed_by: List<Text>)

pub data Model {
  hour: Int = 0,
  fates: List<Fate> = [:unattached, :unattached, :unattached],
  links: Set<(App, Use)> = Set(),
  vouched: Set<(App, Use)> = Set(),  // those backed by their application's last accepted inventory
  waits: Set<(App, Int)> = Set(),
  inventories: List<ModelInventory> = [],
}

fn Model.mention(edit self, app: App, use: Use) -> Bool {
  if @fates[use.file] is :purged(_) { return false }
  @links.add((app, use))
  @fates[use.file] = :attached
  @end_wait(app, use.file)
  if @find(app, :open) is some(at) and @inventories[at].unaccounted.has(use) {
    if @vouched.has((app, use)) { @inventories[at].counted.add(use) }
    if @find(app, :held) is some(held) and @inventories[held].backed.has(use) {
      @inventories[at].counted_on_approval.add(use)
    }
  }

  for edit inventory in @inventories {
    if inventory.app == app { inventory.unaccounted.retain(other => other != use) }
  }

  true
}

fn Model.attach(edit self, app: App, use: Use) {
  if not @mention(app, use) { return }
  @vouched.add((app, use))
  for edit inventory in @inventories {
    if inventory.app == app { inventory.backed.add(use) }
  }
}

fn Model.end_wait(edit self, app: App, file: Int) {
  @waits.retain(wait => wait != (app, file))
  for edit inventory in @inventories {
    if inventory.app == app { inventory.answers.retain(other => other != file) }
  }
}

pub fn Model.waiting_on(self, file: Int) -> List<Text> {
  App.all.filter(app => @waits.has((app, file))).map(app => "{app.name}")
}

fn Model.accept(edit self, at: Int) {
  @inventories[at].stage = :applying
  app = @inventories[at].app
  for file in @inventories[at].answers.keys() { @end_wait(app, file) }
  @vouched.retain(((owner, _)) => owner != app)
  for use in @inventories[at].backed.keys() { @vouched.add((app, use)) }
  if @find(app, :open) is some(open) {
    edit later = @inventories[open]
    later.counted.add_all(later.counted_on_approval)
  }
}

fn Model.let_go(edit self, app: App, use: Use) {
  if not @links.has((app, use)) { return }
  @links.retain(link => link != (app, use))
  @vouched.retain(link => link != (app, use))
  if not @links.any(((_, other)) => other.file == use.file) { @fates[use.file] = :orphan(@hour) }
  if not @links.any(((owner, other)) => owner == app and other.file == use.file) {
    @waits.add((app, use.file))
  }

  for edit inventory in @inventories {
    if inventory.app != app { continue }
    inventory.had.retain(other => other != use)
    inventory.backed.retain(other => other != use)
    inventory.unaccounted.retain(other => other != use)
  }
}

fn Model.find(self, app: App, stage: Stage) -> Int? {
  @inventories.find_where(inventory => inventory.app == app and inventory.stage == stage)
}

fn Model.begin(edit self, app: App) {
  if @find(app, :open) is some(at) { @inventories[at].stage = :abandoned }
  had = Set.of(@links.filter_map(((owner, use)) => if owner == app { some(use) } else { none }))
  previous = @inventories.last_where(inventory => inventory.app == app)
  baseline = if previous is some(it) and it.stage is not :applying | :applied {
    min(it.baseline, had.size)
  } else {
    had.size
  }

  answers = Set.of(@waits.filter_map(((on, file)) => if on == app { some(file) } else { none }))
  @inventories.push(ModelInventory {
    app,
    begun_hour: @hour,
    baseline,
    had,
    unaccounted: had,
    answers,
  })

  now = @hour
  var newer = @inventories.count(inventory => inventory.app == app)
  for edit inventory in @inventories {
    if inventory.app != app { continue }
    newer -= 1
    if newer < inventories_kept or inventory.stage is :held | :applying { continue }
    if inventory.drop_hours.all(hour => now - hour >= 2 * grace_hours) {
      inventory.is_discarded = true
    } else {
      inventory.is_brief = true
    }
  }
}

fn Model.page(edit self, app: App, page: Int, uses: [Use]) {
  at = @find(app, :open) else return
  if @inventories[at].pages.has(page) { return }
  @inventories[at].pages[page] = copy uses
  for use in uses {
    was_linked = @links.has((app, use))
    if not @mention(app, use) {
      @inventories[at].dangling.add(use)
      continue
    }

    @inventories[at].backed.add(use)
    if not was_linked { @inventories[at].adopted.add(use) }
  }
}

// A link that an accepted inventory has yet to drop counts too.
fn Model.counts_in_share(self, inventory: ModelInventory, use: Use) -> Bool {
  if not inventory.unaccounted.has(use) { return inventory.counted.has(use) }
  @vouched.has((inventory.app, use)) or @inventories.any(it => {
    it.app == inventory.app and it.stage == :applying and it.unaccounted.has(use)
  })
}

fn Model.finish(edit self, app: App, pages: Int) {
  at = @find(app, :open) else return
  if @inventories[at].pages.keys().sorted() != List.filled_by(pages, i => i + 1) { return }
  if @find(app, :held) is some(older) { @inventories[older].stage = :superseded }
  vouched = @inventories[at].had.count(use => @counts_in_share(@inventories[at], use))
  edit inventory = @inventories[at]
  missing = inventory.unaccounted.size
  inventory.counts = Counts { compared: inventory.had.size, missing, vouched }
  if missing * 2 > min(vouched, inventory.baseline) { inventory.stage = :held } else { @accept(at) }
}

fn Model.drop(edit self, at: Int, use: Use) {
  @inventories[at].dropped.add(use)
  @inventories[at].drop_hours.push(@hour)
  @let_go(@inventories[at].app, use)
}

fn Model.sweep(edit self) {
  for at in 0..@inventories.size {
    if @inventories[at].stage != :applying { continue }
    for use in @inventories[at].unaccounted.keys() { @drop(at, use) }
    @inventories[at].stage = :applied
  }
}

// The spec doesn't say which links go first. So the model is told which ones each of the real
// batches took, and expects a full batch of those that were unaccounted for.
fn Model.batch(edit self, app: App, size: BatchSize, batches: [List<Use>]) {
  var done = 0
  for at in 0..@inventories.size {
    if @inventories[at].app != app or @inventories[at].stage != :applying { continue }
    taken = batches[done]
    done += 1
    expect taken.size == min(size, @inventories[at].unaccounted.size)
    for use in taken {
      expect @inventories[at].unaccounted.has(use)
      @drop(at, use)
    }

    if taken.size < size { @inventories[at].stage = :applied }
  }

  expect done == batches.size
}

pub fn Model.may_purge(self, file: Int, without: [App]) -> Bool {
  @fates[file] is :orphan(since)
    and @hour - since >= grace_hours
    and App.all.all(app => without.has(app) or not @waits.has((app, file)))
}

pub fn Model.apply(edit self, step: Step, batches: [List<Use>]) {
  match step {
    :attach(app, use) => @attach(app, use)
    :detach(app, use) => @let_go(app, use)
    :begin(app) => @begin(app)
    :page(app, page, uses) => @page(app, page, uses)
    :finish(app, pages) => @finish(app, pages)
    :whole_inventory(app, uses) => {
      @begin(app)
      @page(app, 1, uses)
      @finish(app, 1)
    }
    :review(app, decision) => if @find(app, :held) is some(at) {
      if decision == :approve { @accept(at) } else { @inventories[at].stage = :rejected }
    }
    :batch(app, size) => @batch(app, size, batches)
    :sweep => @sweep()
    :tidy => {}
    :hour_passes => @hour += 1
    :set_aside(file) => if @fates[file] is :unattached { @fates[file] = :orphan(@hour) }
    :purge(file, without) => if @may_purge(file, without) {
      @fates[file] = :purged(@waiting_on(file))
      for app in App.all { @end_wait(app, file) }
    }
  }
}
