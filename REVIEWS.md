# Reviews

## 2027-01-09, of 7dae51b

**No bug found.**

### What I tried, on the built server
- 600 random elections against a model written for this review, six at a time, with kills and restarts.
  They mixed all the board's rules, paper or not, times at each deadline, replacements, challenges, waivers
  and rulings after closing. Statuses, totals, breakdowns and 55 ties and draws all agreed. No early winner
  was later overturned.
- Odd names, dates, ballots, draws and cursors. Strangers, clerks and disabled accounts. Repeated requests,
  32 draws sent 16 at a time, and 40 closings sent 8 at a time. No choice reached the log.
- Draws and later counts in data from real builds of the first release and of the one before paper ballots.
- A data folder that's linked, opened twice, or cut short. A ballot from a torn write is erased at closing.
  After a clean stop, a journal cut in half is refused. After a kill it opens with what's left, and only
  the log says so.
- README.md's examples, and test/largest.py with 200,000 voters. No request that it times took 4 seconds.

### Gaps for the owner to decide
I saw each of these, and any could hurt a user. None counts as a bug, since an owner could have wanted it.

**Not in README.md or NOTES.md**
1. **Whoever knows an entry's other ballots learns the last one.** With a smallest group of 10 and one real
   voter in Far, the board enrolled nine more there, and a clerk logged a blank vote in person for each.
   `by_group` showed Far as Ben 1, blank 9. It gave the voter's choice in 12 of 12 tries. The histories
   show who logged the nine. Rule 2 holds "within the limits that README.md lists", and this isn't listed.

**Named there: who counts**

2. **A clerk's date can decide a ballot.** A second envelope for a voter, dated 2001 and with other choices,
   was accepted, and the real one became `replaced`. After closing, a correction got `past_deadline`, but
   was taken when dated 2001, before its envelope came. That accepted the envelope. The board ruled on neither.
3. **One admin can decide a paper lot.** They add an account, and send the same false reading from both.
   A true reading then gets `already_agreed`. Two honest readers' shared mistake is just as final.
4. **A clerk can void an envelope that the board accepted,** by a replacement under `voids_earlier`.
   No ruling brings it back.
5. **Nothing mends a slip after closing.** A mistaken rejection can't be taken back. An envelope that came
   in time, but is logged after closing, is rejected for good.

**Named there: certifying**

6. **A landslide can have to wait.** With a smallest group of 10, 19 ballots for Ada and 1 pending, nothing is
   counted, and a certificate gets `could_change`. NOTES.md says that ballots are held back, but also that
   it's "a close race" that waits, and rule 10 says that a winner beyond doubt can be certified.
7. **Nine ballots elect nobody, but none can elect someone.** With a smallest group of 10, nine ballots for
   Ada can never be certified. With no ballots at all, the board can record a draw for any candidate.

**Named there: secrecy**

8. **An early winner can give choices away.** Ada was certain with 9 counted and 4 to come, and ended on 7 to 6,
   so the late voter chose Ben. On paper, she was certain after one lot of 4 with 3 to come, so those four
   named voters chose her. Rejecting pending ballots until a winner appeared gave a late voter away in 5 of
   20 tries at 30 to 5.
9. **So can final results.** Ada 3 of 3 shows every voter's choice. A hidden `by_group`, with 3 ballots in North,
   7 in South and Ada 6, Ben 2, Cy 2, shows that all of North chose Ada.
10. **Any clerk can guess at a lot that's read once.** A right guess agrees it, and a wrong one discards the
    real reading, with no name recorded on the lot.
11. **The data folder has each ballot unencrypted beside its serial until a count.** After it, each ballot still
    has all its races together.

### What's called proved
In a scratch copy I made four slips together, and `stet prove` still passed with all 247 claims:
- Upholding a challenge dismisses it, and dismissing upholds it.
- Everyone who is enrolled is stored as eligible.
- A voter who was sent a replacement has every submission rejected.
- A lot is added to another entry of the breakdown.

The real code has none of them. README.md now says that no proof covers those parts.

## 2027-01-09, of 069dc51

**No bug found.** This review looked where the one above didn't. It left README.md's account of the proofs alone.

### What I tried, on the built server
- **Accounts.** Logging in under another case or with a new password doesn't make a second reader of a lot.
  A disabled account's name can't be taken, and a restart doesn't bring back a disabled admin. When two
  admins disable each other at once, just one succeeds.
- **Upgrades.** 600 random elections in one folder, on real builds of all six earlier releases and this one
  in turn, most of them upgraded partway. Totals, breakdowns, early certificates and draws agreed with a
  model. Once the folder has draws and a paper election, each earlier release refuses it.
- **Erasing.** 40 elections closed 8 at a time beside 40,000 other ballots, callers who hang up, and a stop
  during closing. Each time, a marked ballot left the folder. After a kill during closing it stayed until a
  minute after the restart. In a simulation, running only six hours a day didn't put erasing off.
- **The real clock.** 6,000 submissions with no `received_at`, sent as both deadlines passed and the board
  closed. Just those in time were counted. Also time zones, and years from 1 to 9999.
- **Input.** Repeated and misspelled JSON fields, and misshapen ballots, are refused, and no choice reached
  the log. Also idempotency keys, the same serials in elections such as `g`, `g1` and `G`, and paging while ruling.
- **Size.** 200,000 voters with 450,000 submissions and 200,000 challenges, and 150,000 voters pending.
  Closing took under 2 seconds while others read and ruled, and 32 readers at once all got answers.
- **Files that can't grow, or are replaced or deleted in use.** Writes are refused. After a size limit or
  replaced files, a restart had all that was acknowledged. See gap 17 for a replaced folder.

### More gaps for the owner to decide
I saw each of these. They're numbered on from the list above, and none counts as a bug.

12. **A copy of the folder for one election gives away the others.** README.md says to hand over a copy once
    the election is final. With a runoff open, the folder had a runoff ballot unencrypted beside its serial.
    It also has the staff's password hashes. That advice mentions neither, and no route exports one
    election, or its ballots for a recount.
13. **A correction in time can fail to save a ballot.** The board rejected an envelope for its signature before
    `corrections_due`. The voter's correction then got 200, but the envelope stayed rejected, and wasn't listed
    as needing a ruling. If the board rejects it after closing, a correction in time gets `closed`.
14. **A mistyped voter id loses a vote, and nothing asks for a ruling.** An envelope for `v4`, where the roll has
    `V4`, is rejected as `not_on_roll`. It isn't under `?status=pending`, and closing goes ahead. After that it
    can't be mended, so staff have to look through `?status=rejected` first.
15. **A clerk can get round a ruling, or hold up a vote in person.** After the board upheld a challenge to E3, a
    clerk logged the same packet as `e3`, and it was accepted with no ruling. A clerk can also flag a witness as
    missing from a vote in person, which makes it pending, though that's a detail of an outer envelope.
16. **Two limits have no way out.** An election whose `envelopes_due` was typed as 2062 can't be closed, changed or
    deleted, so its ballots stay beside their serials. And after 100 false envelopes in a voter's name, the real
    one gets `file_full`, even though the board has rejected them all.
17. **Swapping the folder under a running server splits its data.** I renamed it and put a copy in its place. For
    up to a second, envelopes still got 201, and were saved only in the renamed folder. Then writes got 503,
    while `/healthz` still said `ok`.
