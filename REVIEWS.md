# Reviews

## 2027-01-09, of 7dae51b

**No bug found.**

### What I tried, on the built server
- 600 random elections against a model written for this review, six at a time, with kills and restarts.
  They mixed all the board's rules, paper or not, times at each deadline, replacements, challenges, waivers
  and rulings after closing. Statuses, totals, breakdowns and 55 ties and draws all agreed. No early winner
  was later overturned.
- Odd names, dates, ballots, draws and cursors. Strangers, clerks and disabled accounts. Repeated requests,
  32 draws sent 16 at a time, and 40 closings sent 8 at a time. No choice reached the log.
- Draws and later counts in data from real builds of the first release and of the one before paper ballots.
- A data folder that's linked, opened twice, or cut short. A ballot from a torn write is erased at closing.
  After a clean stop, a journal cut in half is refused. After a kill it opens with what's left, and only
  the log says so.
- README.md's examples, and test/largest.py with 200,000 voters. No request that it times took 4 seconds.

### Gaps for the owner to decide
I saw each of these, and any could hurt a user. None counts as a bug, since an owner could have wanted it.

**Not in README.md or NOTES.md**
1. **Whoever knows an entry's other ballots learns the last one.** With a smallest group of 10 and one real
   voter in Far, the board enrolled nine more there, and a clerk logged a blank vote in person for each.
   `by_group` showed Far as Ben 1, blank 9. It gave the voter's choice in 12 of 12 tries. The histories
   show who logged the nine. Rule 2 holds "within the limits that README.md lists", and this isn't listed.

**Named there: who counts**

2. **A clerk's date can decide a ballot.** A second envelope for a voter, dated 2001 and with other choices,
   was accepted, and the real one became `replaced`. After closing, a correction got `past_deadline`, but
   was taken when dated 2001, before its envelope came. That accepted the envelope. The board ruled on neither.
3. **One admin can decide a paper lot.** They add an account, and send the same false reading from both.
   A true reading then gets `already_agreed`. Two honest readers' shared mistake is just as final.
4. **A clerk can void an envelope that the board accepted,** by a replacement under `voids_earlier`.
   No ruling brings it back.
5. **Nothing mends a slip after closing.** A mistaken rejection can't be taken back. An envelope that came
   in time, but is logged after closing, is rejected for good.

**Named there: certifying**

6. **A landslide can have to wait.** With a smallest group of 10, 19 ballots for Ada and 1 pending, nothing is
   counted, and a certificate gets `could_change`. NOTES.md says that ballots are held back, but also that
   it's "a close race" that waits, and rule 10 says that a winner beyond doubt can be certified.
7. **Nine ballots elect nobody, but none can elect someone.** With a smallest group of 10, nine ballots for
   Ada can never be certified. With no ballots at all, the board can record a draw for any candidate.

**Named there: secrecy**

8. **An early winner can give choices away.** Ada was certain with 9 counted and 4 to come, and ended on 7 to 6,
   so the late voter chose Ben. On paper, she was certain after one lot of 4 with 3 to come, so those four
   named voters chose her. Rejecting pending ballots until a winner appeared gave a late voter away in 5 of
   20 tries at 30 to 5.
9. **So can final results.** Ada 3 of 3 shows every voter's choice. A hidden `by_group`, with 3 ballots in North,
   7 in South and Ada 6, Ben 2, Cy 2, shows that all of North chose Ada.
10. **Any clerk can guess at a lot that's read once.** A right guess agrees it, and a wrong one discards the
    real reading, with no name recorded on the lot.
11. **The data folder has each ballot unencrypted beside its serial until a count.** After it, each ballot still
    has all its races together.

### What's called proved
In a scratch copy I made four slips together, and `stet prove` still passed with all 247 claims:
- Upholding a challenge dismisses it, and dismissing upholds it.
- Everyone who is enrolled is stored as eligible.
- A voter who was sent a replacement has every submission rejected.
- A lot is added to another entry of the breakdown.

The real code has none of them. README.md now says that no proof covers those parts.
