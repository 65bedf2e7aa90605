stet 55 sha384:26ddffcae810c9e652173bd82c143449b901fbec22662ef3d37be99e9c436ea6b13803723d2f2c6d0cbd96cded67af8a

// All that this program may access. If its code needs more, stet check says what to add.
limits src/main.stet
  may listen on ($HOST or 127.0.0.1):($PORT or 8080)
  may read $BACKUP_SENT
  // `including` lets an operator link a subfolder to another disk, which they name in MORE_DATA.
  may edit ($DATA or data) including $MORE_DATA

  // Ballots are only ever read by a count.
  only src/ballot_box may use src/ballot.tally
  only src/counting may use src/ballot_box.BallotBox.add_to, src/ballot_box.BallotBox.count
  only src/counting may use src/ballot_box.BallotBox.add_lots_to, src/ballot_box.BallotBox.count_lots
  only src/state_rules may use src/ballot_box.BallotBox.agrees_with
  only src/paper, src/secrecy may use src/ballot_box.BallotBox.was_read_as

  // A route reaches an election's data only through src/requests, whose replies src/secrecy covers.
  only src/main, src/requests, src/routes/accounts may use saved_state.Store
  only src/requests may use saved_state.Database.read, saved_state.Database.state
  only src/requests, src/routes/accounts may use saved_state.Database.write
  nobody may use saved_state.Database.watch, saved_state.Database.change

  // No route is let off the proofs of the store's rules.
  nobody may use saved_state.Tx.skip_proof
