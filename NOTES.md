# Notes

## Open questions for the owner
- **How do a sealed ballot's choices reach the service?** The spec has it shuffle and count them, so
  they're sent along with the envelope, and no route gives them back. Whoever or whatever sends that
  request sees them, so it should be a scanner and not a person. Until the count they're also in the
  data folder, unencrypted.
- **May some accepted ballots wait for a later count?** If a ballot that was pending at closing were
  added to the totals alone, it would show how that voter voted. So while anything is pending, a
  count holds back a few random ballots to mix with the late ones. A close race waits for those too.
- **What if an election has fewer accepted ballots than the smallest group?** Secrecy wins: they
  aren't counted, and no contested race can be certified.
- **What if everyone in a count votes alike?** Its totals then show how each of them voted. Totals
  are shown anyway, since there's no result without them.
- **How is a tie broken?** It isn't. A tied race can't be certified, and a runoff is a new election.
- **Are there races for one district only?** Every voter gets every race. A district's race needs an
  election of its own, with its own roll.

## Rules that must always hold
1. At most one ballot counts for each voter, and only if they're eligible.
2. No answer links a voter's name to their choices.
3. Every envelope that was logged is accepted, rejected, replaced or pending. None disappears.
4. Every accepted ballot is counted once, as it was marked, and no other ballot is.
5. No race is certified while a ballot that's pending or uncounted could change who wins.
6. What was settled at closing stays settled.
7. Only the board sets the rules and the roll, rules on envelopes, closes and certifies.
