# Notes

## Open questions for the owner
- **Should a correction also set aside the rejection of a vote in person?** The rule was given for envelopes,
  but a clerk can flag a detail of either. For now it does, since that voter would lose their vote the same way.

## Rules that must always hold
1. At most one ballot counts for each voter, and only if they're eligible.
2. No answer links a voter's name to their choices, within the limits that README.md lists.
3. Every envelope that was logged is accepted, rejected, replaced or pending. None disappears.
4. Every accepted ballot is counted once, as it was marked or on paper as it was read, and no other is.
5. No race is certified while a ballot that's pending or uncounted could change who wins.
6. What was settled at closing stays settled.
7. Only the board sets the rules and the roll, rules on envelopes, closes, certifies and records a draw.
8. Until an election is final, its counted ballots affect no answer, except through who is certain to win.
9. An election shows only one set of totals, ever, and it has every accepted ballot exactly once.
10. A race whose winner is beyond doubt can be certified while ballots are pending.
11. A final breakdown, shown or hidden, never depends on which ballots were held back, or in which
    count a ballot was counted.
12. Every accepted ballot is in exactly one entry of the breakdown, that of its voter's group, and no
    entry is smaller than the smallest group.
13. Once an election is final, its stored data doesn't tie a counted ballot to its voter, even one who
    is alone in their group, within the limits that README.md lists. Ballots held back, those of an
    election too small to count, and an earlier release's separate counts stay stored.
14. No entry is shown whose ballots all count for one candidate, or are all blank or all overvoted.
15. Nothing that a clerk does takes back a waiver.
16. Once an election is final, its stored data has no votes by group that its results hide. If an earlier
    release made it final, that holds from its next count, unless that release counted it twice.
17. Erasing those votes changes no answer, and none is erased before the election is final.
18. A paper election never takes a ballot along with a name or a serial.
19. Only accepted submissions are ever in a lot, each in one at most, and no lot is smaller than the
    smallest group. A lot's serials never change.
20. A lot is counted once, and only as two different accounts both read it.
21. Correctly read, a paper election ends with the totals and breakdowns that it would have had with its
    ballots sent at logging.
22. Apart from the results, an answer says nothing of a reading's marks but whether it agrees with another.
23. After a count, no reading that was counted or discarded is stored.
24. A draw never seats a candidate ahead of one with more votes.
25. Once a draw is recorded, it never changes.
26. A copy, or an envelope that the board rejected, counts only after the board rules to accept it.
27. No election closes over a submission from an unknown id that the board hasn't rejected.
28. No correction is taken that's dated before its envelope was received.

## Other rules
- An election's races, groups and rules can't be changed once it's set up. The roll can, until closing.
- Every voter gets every race. A district's race needs an election of its own, with its own roll.
- Unless the election is on paper, a ballot's choices are sent along with its envelope, and no route
  gives them back. Whoever or whatever sends that request sees them, so it should be a scanner and not
  a person. A `ballot` of null is the same as none.
- Ids and serials are compared exactly, including case. A serial is used once in an election.
- A submission from an id that isn't on the roll is logged as rejected. It's judged afresh if the
  board enrolls that id. One logged for the wrong voter is rejected by a ruling, and logged again
  under a new serial.
- Only a ruling to reject such a submission lets its election close, and not an upheld challenge. It's still
  shown as rejected for `not_on_roll`. A correction or a ruling to accept makes it hold up closing again.
- A request is refused, and nothing is logged, if it has an unknown race, candidate or detail, a packet
  that wasn't issued, or a time in the future. There are no write-ins.
- A race that's left off a ballot is blank. One with too many marks counts for nobody in that race.
- Deadlines go by `received_at`, which is the clerk's word. The deadline itself is in time.
- A correction may be dated at the very moment that its submission came. `before_envelope` is the last of its
  refusals. An envelope that came after `corrections_due` can't be corrected, so the board has to rule.
- Of two sound envelopes with one packet, or two sound votes in person, the first received counts, and then
  the first logged. So a copy that the board accepts can still be replaced.
- A submission from a release that didn't mark copies is never one, but a later one can be a copy of it.
- A sound submission is pending while one that would replace it is. If that's rejected, it counts.
- A replacement goes only to an eligible voter, and only until envelopes are due.
- An envelope with a missing detail is never rejected by the clock. It waits for a correction or a
  ruling, and the board may rule before corrections are due.
- A correction sets a rejection aside whatever the board's reason was, and even if the detail was flagged
  after it. One that an earlier release took sets nothing aside.
- A ruling to accept waives just the details that are then missing on that envelope, excuses lateness
  under `needs_ruling`, clears a copy for good, and takes back a rejection. It doesn't dismiss a challenge.
  Until closing, any ruling can be changed.
- A waiver ends only when the board or an admin flags that detail, and not by a rejection. A clerk's
  flag of it is refused with `waived`, or after closing with `closed`, like any flag. A waiver from a
  release that didn't store them isn't protected.
- A challenge to a voter covers all their submissions, including later ones. A challenge is listed as
  needing a ruling only while it holds up a submission.
- An election closes only after both `envelopes_due` and `polls_close`. After that, only pending
  submissions with a fault of their own can be corrected or ruled on, and not one that's just waiting
  for another. Anything new is logged as rejected.
- A count destroys the ballots of rejected and replaced submissions unopened, and rewrites the data
  folder without the links to names, or any votes that it erased. If that rewrite is cut short, it's
  done within a day.
- Counted ballots are kept for a recount, all shuffled together, with nothing to say which group or which
  count or lot they came from. Each stays whole, with all its races. So the totals can be recounted from
  them, and the breakdown can't. Those that an earlier release kept by entry are shuffled together when
  their election has votes erased.
- An election that an earlier release counted twice keeps both counts stored, the first by entry.
- While anything is pending, a count holds back a smallest group's worth of random ballots to mix with
  the late ones. A close race waits for those too. On paper, each entry with a pending voter holds back
  that many of its own submissions from its lots, and draws them afresh at each count.
- Serials are put in order by their bytes, so E10 comes before E2, and Z1 before a1.
- Two readings are compared by their marks, even in a race that's overvoted. A name that's given twice
  is one mark.
- An agreed lot can't be read again, even if both readers were wrong. A reading stands if its account
  is later disabled.
- A reading that isn't a list of ballots gets 400 before its lot is looked at.
- If an election has accepted ballots, but fewer than the smallest group, they aren't counted. It's
  never final, and no contested race can be certified. One with none is final, with totals of 0.
- Which groups are reported together is settled at closing, from all the ballots accepted by then. In
  order of name, a group that's large enough stands alone, smaller ones are put together until they're
  large enough, and any left over join the smallest entry. Groups with no ballots then join whichever
  entry is smallest, or the first of equals. With fewer ballots than the smallest group, there's one entry.
- An entry of `by_group` names only groups that have a ballot in it. Those that had none at closing come
  last, in order of name. An election with no ballots has no entries.
- A final election's `by_group` is null for a race in which all of an entry's ballots count for one
  candidate, even if their other marks in that race differ, or are all blank, or are all overvoted.
- `by_group` is always null if the election was closed before breakdowns were stored, and had ballots
  left for a later count.
- Early `winners` follow each ruling, and don't wait for a count.
- A tied race is certified only by a draw, and a runoff is a new election.
- A race has no `tie` until its election is final, however level the votes counted so far, and until then
  a draw gets `no_tie`. Rules 5 and 8 need that. So an election that's too small to count never has one.
- Candidates with no votes can be tied. In a final election with no ballots, every contested race is.
- A drawn name has to be spelled exactly as on the ballot. A draw with no list of names, or no fit
  `reason`, gets 400 `bad_request` before its race is looked at.
- A race with as many seats as candidates can be certified as soon as the election closes.
- Ballots that are accepted after a race is certified are still added to its totals.
- Results are shown only to staff. The board publishes them.
- An election has at most 200,000 voters' files, 50 races, 64 candidates in a race and 200 groups. A
  voter has at most 100 packets, 100 submissions and 100 challenges. An election has no limit on
  submissions, but with 200,000 files, one from a new id is refused.
- An admin chooses a new account's first password, so its holder should change it.
