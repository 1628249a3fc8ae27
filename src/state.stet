// The stored data. Rows are kept in memory, and each change is on disk before it's acknowledged.
import server/saved_state { Tx }
import server/store
import ./files { File, FileIndexes }
import ./links { Link, LinkIndexes, LinkKey }

pub type State {
  pub files: store.Table<Text, File, store.InMemory, FileIndexes> = store.Table(),  // by id
  pub links: store.Table<LinkKey, Link, store.InMemory, LinkIndexes> = store.Table(),
}

pub State is store.Tables

pub const database = saved_state.Database<State>.new()

pub State is saved_state.Stored {
  keeps_files = true

  // This runs after every change, whichever route or job made it. If a rule is broken, nothing is
  // saved.
  fn rules(_before: State, _after: State, edit _tx: Tx) {}
}
