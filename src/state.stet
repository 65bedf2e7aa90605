// The stored data, and the rules that every change to it follows.
import server/saved_state { Tx }
import server/store
import ./access
import ./election { Election }

pub type State { pub elections: store.Table<Text, Election> = store.Table() }
pub State is store.Tables

pub const database = saved_state.Database<State>.new()

pub State is saved_state.Stored {
  keeps_members = true

  // This runs after every change, whichever route made it. If a rule is broken, nothing is saved.
  fn rules(before: State, after: State, edit tx: Tx) {
    // A new table won't compile until it's listed here.
    State { elections } = after

    by_board = elections.all_changes(before.elections, (_, _, _) => access.is_board(tx.role))
    tx.guard_rule("only the board changes an election", by_board)

    setup_is_fixed = elections.all_changes(before.elections, (_, earlier, later) => {
      earlier is none or earlier?.setup == later?.setup
    })

    tx.guard_rule("an election's races and rules never change", setup_is_fixed)
  }
}
