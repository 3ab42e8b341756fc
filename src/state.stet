// The stored data, and the rules that every change to it has to keep.
import server/saved_state { Tx }
import server/store
import ./hours { Hours }

pub data Office { description: Text }

pub type Cost = Int where 1 <= it <= 1_000_000

// A link carries traffic both ways between two offices.
pub data Link { offices: (Text, Text), cost: Cost, hours: Hours, is_up: Bool }

pub data LinkIndexes { office: store.Index<Text> }

LinkIndexes is store.Indexes<Text, Link> {
  fn add_keys(edit self, _name: Text, link: Link) {
    @office.add(link.offices.0)
    @office.add(link.offices.1)
  }
}

// Each table's key is the name of the thing.
pub type State {
  pub offices: store.Table<Text, Office> = store.Table(),
  pub links: store.Table<Text, Link, store.InMemory, LinkIndexes> = store.Table(),
}

pub State is store.Tables

pub const database = saved_state.Database<State>.new()

pub State is saved_state.Stored {
  fn rules(before: State, after: State, edit tx: Tx) {
    State { offices, links } = after  // A new table won't compile until it's listed here.

    tx.guard_rule(
      "few enough offices",
      offices.size() <= 1_000,
      message: "The limit is 1,000 offices.",
    )
    tx.guard_rule("few enough links", links.size() <= 5_000, message: "The limit is 5,000 links.")

    ends_exist = links.all_new_values(
      before.links,
      link => link.offices,
      ((a, b)) => { offices.has(a) and offices.has(b) },
    )

    tx.guard_rule("a link's offices exist", ends_exist, message: "There's no such office.")

    none_in_use = offices.all_changes(before.offices, (name, _, office) => {
      office is not none or links.count_by(it => it.office, name) == 0
    })

    tx.guard_rule("an office in use stays", none_in_use, message: "The office still has links.")
  }
}
