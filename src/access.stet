// Who may do what. A handler's first parameter is one of these callers, and each role includes the
// ones below it.
import server/saved_state { Tx }
import server/verbs { HasRole }

pub const clerk_rank = 1
pub const board_rank = 2
pub const admin_rank = 3

// Reads everything but the sealed ballots, and logs what comes in.
pub type Clerk = HasRole<Text, clerk_rank>

// Sets the rules and the roll, makes rulings, closes and certifies.
pub type Board = HasRole<Text, board_rank>

// Adds and disables staff accounts.
pub type Admin = HasRole<Text, admin_rank>

pub fn is_board(rank: Int) -> Bool { rank >= board_rank }

// When a change is made, and the name and the rank of the account that makes it.
pub data Stamp { at: Moment, by: Text, rank: Int }

pub fn stamp(tx: Tx) -> Stamp {
  name = tx.members.get(tx.user_id)?.name else panic("only staff make changes")
  Stamp { at: tx.now, by: name, rank: tx.role }
}
