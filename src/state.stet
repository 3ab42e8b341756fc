// The stored data, and the rules that every change to it has to keep.
import server/saved_state { Tx }
import server/store

pub data Office { description: Text }

// Each table's key is the name of the thing.
pub type State { pub offices: store.Table<Text, Office> = store.Table() }
pub State is store.Tables

pub const database = saved_state.Database<State>.new()

pub State is saved_state.Stored {
  fn rules(_before: State, after: State, edit tx: Tx) {
    State { offices } = after  // A new table won't compile until it's listed here.

    tx.guard_rule(
      "few enough offices",
      offices.size() <= 1_000,
      message: "The limit is 1,000 offices.",
    )
  }
}
