// Where ballots are kept. The tables are private, so this is the only module that can read one.
import server/store
import ./ballot { Ballot }

pub type BallotBox {
  sealed: store.Table<(Text, Text), Ballot> = store.Table(),  // by election and serial
}

pub BallotBox is store.Tables

pub fn BallotBox.new() -> BallotBox { BallotBox {} }

pub fn BallotBox.seal(edit self, election_id: Str, serial: Str, take ballot: Ballot) {
  @sealed.insert((election_id, serial), ballot)
}
