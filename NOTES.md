# Notes

## Rules that must always hold
1. At most one ballot counts for each voter, and only if they're eligible.
2. Every envelope that was logged is accepted, rejected, replaced or pending. None disappears.
3. Only the board sets the rules and the roll, rules on envelopes, closes, certifies and records a draw.
   Nothing that a clerk does takes back a waiver. A copy, or a submission that the board rejected, counts
   only after the board rules to accept it.
4. No correction is taken that's dated before its envelope was received.
5. No election closes over a submission from an unknown id that the board hasn't rejected.
6. What was settled at closing stays settled.
7. Every accepted ballot is counted once, as it was marked or on paper as two different accounts both read
   it, and no other is. An election shows only one set of totals, ever, and it has every one of them.
8. Every accepted ballot is in exactly one entry of the breakdown, that of its voter's group. A final
   breakdown, shown or hidden, never depends on which ballots were held back, or on which count took one.
9. No entry is smaller than the smallest group, and none is shown whose ballots all count for one
   candidate, or are all blank or all overvoted.
10. No race is certified while the outstanding ballots, which are those pending or uncounted, could change
    who wins. It can be certified while ballots are pending, once each winner leads every loser by more
    than are outstanding. Those held back are outstanding too, so even a landslide can have to wait. With
    a smallest group of 10 and one voter pending, 21 ballots that are all for Ada leave 11 counted and 11
    outstanding, so she waits. With 22, she can be certified.
11. A draw never seats a candidate ahead of one with more votes, and once it's recorded it never changes.
12. No answer links a voter's name to their choices, within the limits that README.md lists. Until an
    election is final, its counted ballots affect no answer, except through who is certain to win. Apart
    from the results, an answer says nothing of a reading's marks but whether it agrees with another.
13. After a count, no reading that was counted or discarded is stored. Once an election is final, its
    stored data has no votes by group that its results hide, and doesn't tie a counted ballot to its voter,
    even one who is alone in their group. README.md lists the limits, including an earlier release's data.
    Erasing those votes changes no answer, and none is erased before the election is final.
14. A paper election never takes a ballot along with a name or a serial. Correctly read, it ends with the
    totals and breakdowns that it would have had with its ballots sent at logging.
15. Only accepted submissions are ever in a lot, each in one at most, and no lot is smaller than the
    smallest group. A lot's serials never change.

## Other rules

### Setting up and logging
- The roll can be changed until closing.
- Every voter gets every race. A district's race needs an election of its own, with its own roll.
- Ids and serials are compared exactly, including case. A serial is used once in an election.
- A request is refused, and nothing is logged, if it has an unknown race, candidate or detail, a packet
  that wasn't issued, or a time in the future. There are no write-ins. A `ballot` of null is the same as none.
- A race that's left off a ballot is blank. One with too many marks counts for nobody in that race. A name
  that's given twice is one mark.
- A replacement goes only to an eligible voter.
- An election has at most 200,000 voters' files, 50 races, 64 candidates in a race and 200 groups. A
  voter has at most 100 packets and 100 challenges. An election has no limit on submissions, but with
  200,000 files, one from a new id is refused.
- An admin chooses a new account's first password, so its holder should change it.

### Rulings
- Of two sound envelopes with one packet, or two sound votes in person, the first received counts, and then
  the first logged. So a copy that the board accepts can still be replaced.
- A submission from an id that isn't on the roll is judged afresh if the board enrolls that id. Otherwise it's
  shown as rejected for `not_on_roll`, even once the board rejects it. An upheld challenge doesn't let its
  election close, and a correction or a ruling to accept makes it hold up closing again.
- One that's logged for the wrong voter is rejected by a ruling, and logged again under a new serial.
- An envelope with a missing detail is never rejected by the clock, and the board may rule on it before
  corrections are due.
- A correction may be dated at the very moment that its submission came. `before_envelope` is the last of its
  refusals. An envelope that came after `corrections_due` can't be corrected, so the board has to rule.
- A correction sets aside the rejection of an envelope or a vote in person, whatever the board's reason was,
  and even if the detail was flagged after it.
- A ruling to accept waives just the details that are then missing on that envelope, excuses lateness
  under `needs_ruling`, clears a copy for good, and takes back a rejection. It doesn't dismiss a challenge.
  Until closing, any ruling can be changed.
- A waiver ends only when the board or an admin flags that detail, and not by a rejection. A clerk's
  flag of it is refused with `waived`, or after closing with `closed`, like any flag.
- A challenge to a voter covers all their submissions, including later ones. A challenge is listed as
  needing a ruling only while it holds up a submission.
- After closing, only pending submissions with a fault of their own can be corrected or ruled on, and not
  one that's just waiting for another. Anything new is logged as rejected.

### Counting
- A count destroys the ballots of rejected and replaced submissions unopened, and rewrites the data
  folder without the links to names, or any votes that it erased. If that rewrite is cut short, it's
  done within a day.
- Counted ballots are kept for a recount. The totals can be recounted from them, and the breakdown can't.
- On paper, the submissions that wait for a pending voter are drawn afresh at each count.
- Serials are put in order by their bytes, so E10 comes before E2, and Z1 before a1.
- Two readings are compared by their marks, even in a race that's overvoted.
- An agreed lot can't be read again, even if both readers were wrong. A reading stands if its account
  is later disabled.
- A reading that isn't a list of ballots gets 400 before its lot is looked at.
- Groups are put into entries by all the ballots that are accepted at closing. In order of name, a group
  that's large enough stands alone, smaller ones are put together until they're large enough, and any left
  over join the smallest entry. Groups with no ballots then join whichever entry is smallest, or the first
  of equals. With fewer ballots than the smallest group, there's one entry.

### Results
- If an election has accepted ballots, but fewer than the smallest group, they aren't counted, so no
  contested race can be certified or tied. One with none is final, with totals of 0 and no entries.
- An entry of `by_group` names only groups that have a ballot in it. Those that had none at closing come
  last, in order of name.
- Early `winners` follow each ruling, and don't wait for a count.
- A race with as many seats as candidates can be certified as soon as the election closes.
- Candidates with no votes can be tied. In a final election with no ballots, every contested race is.
- A drawn name has to be spelled exactly as on the ballot. A draw with no list of names, or no fit
  `reason`, gets 400 `bad_request` before its race is looked at.
- A runoff is a new election.
- Results are shown only to staff. The board publishes them.
