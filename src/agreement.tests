// Runs generated histories through the real code and through the plain model, and compares the two
// after each step.
import error
import settings
import ./app_routes
import ./driver { Real, real_policy, size_of }
import ./file_routes
import ./inventories { InventoryKey, Report }
import ./inventory_routes
import ./links
import ./model { Counts, Model, ModelInventory, inventories_kept }
import ./orphan_routes { OrphanFilter }
import ./paging { Wanted }
import ./history_steps {
  App, Choice, Ending, Event, Record, Step, Use, all_chosen, file_numbers, grace_hours, pages_of,
  steps_of,
}

with settings.Given = settings.give(real_policy)

fn expect_same(real: Real, model: Model) {
  for at, fate in model.fates {
    file = real.state.files.get(real.ids[at]) else panic("a file's row is gone")
    expect file.status.name == fate.name and (file.contents is none) == (fate is :purged(_))
    if fate is :purged(unconfirmed_by) {
      expect file.status is :purged(purge) and purge.unconfirmed_by == unconfirmed_by
    }

    if fate is :orphan(since_hour) {
      expect file.status is :orphan(orphan)
        and orphan.grace_ends == Moment.epoch() + 1h * (since_hour + grace_hours)
      expect file_routes.operator_view(real.state, real.ids[at], file).orphan?.waiting_on
        == model.waiting_on(at)
    }
  }

  expect real.listed(OrphanFilter { only_purgeable: true })
    == file_numbers.filter(file => model.may_purge(file, []))

  expect real.state.links.size() == model.links.size
  for (app, use) in model.links {
    expect real.state.links.has((app.name, use.record.name, real.ids[use.file]))
  }

  for app in App.all {
    expect_same_application(real, model, app)
    for at, expected in model.inventories.filter(inventory => inventory.app == app) {
      expect_same_inventory(real, (app.name, at + 1), expected)
    }
  }
}

fn expect_same_application(real: Real, model: Model, app: App) {
  waiting =
    file_numbers.filter(file => model.fates[file] is :orphan(_) and model.waits.has((app, file)))
  expect real.listed(OrphanFilter { waiting_on: app.name }) == waiting

  own_list = app_routes.waiting_files(real.state, app.name, Wanted {}).items
  expect own_list.map(item => (item.id, item.size))
    == file_numbers
      .filter(file => model.waits.has((app, file)))
      .map(file => (real.ids[file], size_of(file)))
      .sorted()

  owned = model.links.count(((owner, _)) => owner == app)
  own = model.inventories.filter(inventory => inventory.app == app)
  shown = app_routes.applications(real.state, Wanted {}).items.filter(item => item.app == app.name)
  expect shown.size == Int(owned > 0 or not own.is_empty() or not waiting.is_empty())
  for item in shown {
    expect (item.links, item.waiting.files) == (owned, waiting.size)
    expect item.waiting.bytes == waiting.sum(file => size_of(file))
    expect item.last_accepted.map(it => (it.number, it.begun_at))
      == own
        .find_last_where(it => it.stage is :applying | :applied)
        .map(at => (at + 1, Moment.epoch() + 1h * own[at].begun_hour))
  }
}

fn expect_same_inventory(real: Real, key: InventoryKey, expected: ModelInventory) {
  if expected.is_discarded {
    expect inventories.find(real.state, key) fails error.Error { status: 404, .. }
    return
  }

  inventory = inventories.find(real.state, key)
  expect inventory.status.name == expected.stage.name and inventory.baseline == expected.baseline
  expect inventory.references == expected.pages.values().sum(uses => uses.size)
  expect inventory.finish.map(it => Counts {
    compared: it.compared,
    missing: it.missing,
    vouched: it.vouched,
  }) == expected.counts

  shown = inventory_routes.details(real.state, key)
  expect (shown.pages, shown.dangling, shown.adopted, shown.dropped)
    == (expected.pages.size, expected.dangling.size, expected.adopted.size, expected.dropped.size)

  for (report, uses) in [
    (Report.dangling, expected.dangling),
    (Report.adopted, expected.adopted),
    (Report.dropped, expected.dropped),
  ] {
    if expected.is_brief and report != :dropped {
      expect inventories.check_report(real.state, key, report) fails error.Error { status: 410, .. }
    } else {
      inventories.check_report(real.state, key, report)
      expect real.reported(key, report) == uses
    }
  }

  expect Set.of(real.uses(links.unconfirmed(real.state, key.0, key.1).keys()))
    == expected.unaccounted

  // Whoever approved it by its count is never surprised by more.
  expect real.reported(key, :dropped).size <= (inventory.finish?.missing else 0)
}

fn expect_agreement(steps: [Step], upgrade_at: Int? = none) {
  var real = Real.with_files(), model = Model {}
  for at, step in steps {
    if upgrade_at == some(at) { real.forget_backings() }
    real.apply(step)
    model.apply(step, real.batches)
    expect_same(real, model)
  }
}

// The first steps make sure that every history is long enough to reach a purge.
test "the store agrees with a plain model" (first: [Step; 60], rest: List<Step>) {
  expect_agreement(copy first[..] + rest)
}

// Few generated histories have a long sweep, so this one starts with one of six batches.
test "the store agrees with the model whatever comes between batches" (gaps: [[Step; 3]; 6]) {
  var steps = List<Step>()
  for record in Record.all {
    for file in 0..=2 { steps.push(:attach(:billing, Use { record, file })) }
  }

  steps.push(:whole_inventory(:billing, []))
  steps.push(:review(:billing, :approve))
  for gap in gaps {
    steps.push(:batch(:billing, 1))
    steps.extend(gap.filter(step => step is not :sweep))
  }

  steps.push(:sweep)
  expect_agreement(steps)
}

test "the store agrees with the model on which old inventories are discarded" {
  first_steps: List<Step> = [
    :attach(:billing, Use { record: :first, file: 0 }),
    :whole_inventory(:billing, []),
    each(Step.hour_passes, :review(:billing, :approve), :review(:billing, :reject)),
  ]

  expect_agreement(first_steps + List.filled(inventories_kept + 1, Step.begin(:billing)))
}

// Few generated histories have 30 inventories, so this one goes on from where billing's first is
// about to be old, and lets its protection run out an hour at a time.
test "the store agrees with the model as old inventories age" (
  first: [Step; 12],
  gaps: [[Step; 3]; 6],
) {
  var steps = List<Step>()
  for file in 0..=2 { steps.push(:attach(:billing, Use { record: :first, file })) }
  steps.push(:whole_inventory(:billing, [Use { record: :second, file: 0 }]))
  steps.push(:review(:billing, :approve))
  steps.push(:batch(:billing, 1))
  steps.extend(first)
  steps.append(List.filled(inventories_kept - 1, Step.begin(:billing)))
  for gap in gaps {
    steps.push(:begin(:billing))
    steps.extend(gap)
    steps.push(:hour_passes)
  }

  expect_agreement(steps)
}

// Few generated histories have a link that several inventories list while one of them is held.
test "the store agrees with the model on which links are vouched for" (
  attached: Choice,
  rounds: [(Event, Choice, Event, Ending); 12],
) {
  var steps = all_chosen(attached).map(use => Step.attach(:billing, use))
  upgrade_at: Int? = each(none, some(steps.size))
  for (before_pages, listed, after_pages, ending) in rounds {
    steps.push(:begin(:billing))
    steps.append(steps_of(before_pages) + pages_of(listed) + steps_of(after_pages))
    if ending != :unfinished { steps.push(:finish(:billing, 2)) }
    if ending == :rejected { steps.push(:review(:billing, :reject)) }
  }

  expect_agreement(steps, upgrade_at)
}
