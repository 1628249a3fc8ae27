// The stored data. Each change is on disk before it's acknowledged. Findings can grow by a row for
// each reference of each inventory, so they're kept only there. Other rows are also kept in memory.
import server/saved_state { Tx }
import server/store
import ./files { File, FileIndexes }
import ./guarantees
import ./history
import ./inventories {
  Finding, FindingKey, Inventory, InventoryIndexes, InventoryKey, Page, PageKey,
}
import ./links { Link, LinkIndexes, LinkKey }
import ./policy
import ./safety
import ./vouching { Group }
import ./waits { Accepted, Waiting }

pub type State {
  pub files: store.Table<Text, File, store.InMemory, FileIndexes> = store.Table(),  // by id
  pub orphan_totals: store.Table<(Text, Int), Waiting> = store.Table(),  // by each of their losses
  pub links: store.Table<LinkKey, Link, store.InMemory, LinkIndexes> = store.Table(),
  pub link_groups: store.Table<Group, Int> = store.Table(),        // how many links each has
  pub latest_inventory: store.Table<Text, Int> = store.Table(),    // its number, by application
  pub last_accepted: store.Table<Text, Accepted> = store.Table(),  // by application
  // Each application's latest number when data without waits was upgraded (upgrades.stet).
  pub latest_at_upgrade: store.Table<Text, Int> = store.Table(),
  pub inventories: store.Table<InventoryKey, Inventory, store.InMemory, InventoryIndexes> =
    store.Table(),
  pub pages: store.Table<PageKey, Page> = store.Table(),
  pub findings: store.Table<FindingKey, Finding, store.OnDisk> = store.Table(),
}

pub State is store.Tables

pub const database = saved_state.Database<State>.new()

pub State is saved_state.Stored {
  keeps_files = true

  // This runs after every change, whichever route or job made it. If a rule is broken, nothing is
  // saved.
  fn rules(before: State, after: State, edit tx: Tx) {
    kept_attached = tx.keeps_rule(
      "a file with a link is never set aside",
      safety.linked_files_stay_attached(before, after),
    )

    proved require kept_attached

    kept_set_aside = tx.keeps_rule(
      "a file is set aside when its last link goes",
      safety.abandoned_files_are_set_aside(before, after),
    )

    proved require kept_set_aside

    kept_causes = tx.keeps_rule(
      "only a link attaches a file, and only its loss or an operator sets one aside",
      safety.statuses_have_a_cause(before, after, tx),
    )

    proved require kept_causes

    kept_owners = tx.keeps_rule(
      "a link is changed only by its application, or by an accepted inventory that missed it",
      safety.links_belong_to_their_application(before, after, tx),
    )

    proved require kept_owners

    kept_reports = tx.keeps_rule(
      "an inventory reports as dropped only the links that it missed and drops",
      safety.only_missed_links_are_reported(before, after),
    )

    proved require kept_reports

    kept_protected = tx.keeps_rule(
      "a drop protects its inventory for twice the grace period",
      safety.drops_protect_their_inventory(before, after, tx, policy.current()),
    )

    proved require kept_protected

    kept_protections = tx.keeps_rule(
      "a protection is never cut short",
      safety.protections_run_in_full(before, after, tx),
    )

    proved require kept_protections

    kept_findings = tx.keeps_rule(
      "a report stays whole for as long as it can be read",
      safety.reports_stand(before, after),
    )

    proved require kept_findings

    kept_recent = tx.keeps_rule(
      "only an old inventory expires, and only as its own application begins another",
      safety.only_old_inventories_expire(before, after, tx),
    )

    proved require kept_recent

    kept_stamps = tx.keeps_rule(
      "stamps tell whether a link or an inventory came first",
      safety.stamps_tell_the_order(before, after),
    )

    proved require kept_stamps

    kept_complete = tx.keeps_rule(
      "an unfinished inventory is never accepted",
      safety.only_complete_inventories_count(before, after),
    )

    proved require kept_complete

    kept_steps = tx.keeps_rule(
      "an inventory moves on only by its application, or by an operator's review",
      safety.inventories_move_in_order(before, after, tx),
    )

    proved require kept_steps

    kept_pages = tx.keeps_rule(
      "only its application adds a page to an inventory, and the page then stands",
      safety.pages_stand(before, after, tx),
    )

    proved require kept_pages

    kept_counts = tx.keeps_rule(
      "an inventory's counts are those of the links, and never change",
      safety.counts_come_from_the_links(before, after, policy.current()),
    )

    proved require kept_counts

    kept_baselines = tx.keeps_rule(
      "an inventory that isn't accepted never raises the next one's baseline",
      safety.baselines_wait_for_acceptance(before, after),
    )

    proved require kept_baselines

    kept_review = tx.keeps_rule(
      "only an operator accepts a suspicious inventory",
      safety.suspicious_inventories_wait(before, after, tx, policy.current()),
    )

    proved require kept_review

    kept_contents = tx.keeps_rule(
      "only an operator deletes a file, and only an orphan whose grace period has ended",
      safety.only_approved_purges_delete(before, after, tx),
    )

    proved require kept_contents

    // A proof can't follow this rule's lookup of a link, so history.stet proves the same by itself.
    tx.guard_rule(
      "a file waits on an application that lets go of it",
      safety.losses_start_a_wait(before, after),
    )

    kept_waits = tx.keeps_rule(
      "a loss stays with its file until a newer one or the purge",
      safety.losses_stand(before, after),
    )

    proved require kept_waits

    kept_accepted = tx.keeps_rule(
      "an application's word is just its latest accepted inventory",
      safety.acceptances_are_noted(before, after),
    )

    proved require kept_accepted

    kept_unconfirmed = tx.keeps_rule(
      "a purge records just the applications that the file still waited on",
      safety.purges_record_their_waits(before, after),
    )

    proved require kept_unconfirmed

    kept_purges = tx.keeps_rule(
      "a purge deletes the contents, and is never undone",
      safety.purges_are_final(before, after),
    )

    proved require kept_purges

    kept_uploaders = tx.keeps_rule(
      "a file is always in its uploader's name",
      safety.files_keep_their_uploader(before, after, tx),
    )

    proved require kept_uploaders

    kept_grace = tx.keeps_rule(
      "a grace period is as long as GRACE, and is never cut short",
      safety.grace_periods_run_in_full(before, after, tx, policy.current()),
    )

    proved require kept_grace

    // The tests that break a rule on purpose skip this.
    if not tx.skips_proof {
      proved require if guarantees.is_valid(before) { guarantees.is_valid(after) }
      proved require history.may_follow(before, after)
      proved require history.keeps_waits(before, after)
      proved require guarantees.reconciles_new_pages(before, after)
      proved require if guarantees.is_valid(before) and guarantees.can_be_counted(after) {
        guarantees.counts_truly(before, after)
      }
    }
  }
}
