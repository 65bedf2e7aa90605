# Two Envelope Election

An HTTP service for an election board whose citizens vote from far away. Clerks log envelopes,
replacements, missing details, corrections, challenges and votes in person. The service decides
which submission counts for each voter, and lists what still needs a ruling, without showing any
ballot. At closing it separates the accepted ballots from their names, shuffles them and counts them.
With paper ballots, it says which envelopes to open together, and counts what two of the staff read in them.

NOTES.md has any open questions, and the rules that aren't given here.

## Running it

    stet build
    ADMIN_NAME=admin ADMIN_PASSWORD='a long password' tmp/main

It listens on 127.0.0.1:8080, and keeps its data in data/. `HOST`, `PORT` and `DATA` change those.
**Until a count opens it, that folder and its backups have each ballot beside its voter's envelope.**
Guard them as you would the envelopes. Count again after the last ruling, even if it's a rejection,
and then destroy the earlier backups. Do the same for each election that an earlier release made final,
to erase the votes that it hides. If you may have to hand over an election's data, give each election
a folder of its own, since a copy has them all.

This runs a small election. Its deadlines have passed, so that it can close at once.

```sh
TOKEN=$(curl -s 127.0.0.1:8080/login --json '{"name": "admin", "password": "a long password"}' |
  sed 's/.*"token":"\([^"]*\)".*/\1/')
api() { method=$1 path=$2; shift 2; curl -s -X "$method" "127.0.0.1:8080$path" -H "Authorization: Bearer $TOKEN" "$@"; echo; }

api PUT /elections/general --json '{
  "name": "General election",
  "groups": ["North", "At large"],
  "races": [{"id": "chief", "title": "Chief", "seats": 1, "candidates": ["Ada", "Ben"]}],
  "rules": {
    "envelopes_due": "2026-11-03T20:00:00Z", "polls_close": "2026-11-03T20:00:00Z",
    "corrections_due": "2026-11-10T20:00:00Z", "required_details": ["signature", "witness"],
    "late": "needs_ruling", "replacement": "newest_packet", "in_person": "in_person_counts",
    "smallest_group": 3}}'

n=0
for choice in Ada Ben Ada Ada; do
  n=$((n + 1))
  api POST /elections/general/voters --json '{"voters": [
    {"id": "V'$n'", "name": "Voter '$n'", "group": "North", "is_eligible": true}]}'
  api POST /elections/general/envelopes --json '{"serial": "E'$n'", "voter_id": "V'$n'", "packet": 1,
    "received_at": "2026-11-01T12:00:00Z", "ballot": {"chief": ["'$choice'"]}}'
done

api POST /elections/general/submissions/E4/missing-details --json '{"detail": "witness"}'
api GET '/elections/general/voters?status=pending'
api POST /elections/general/submissions/E4/rulings --json '{"decision": "accept", "reason": "No witness was within reach."}'
api POST /elections/general/close
api GET /elections/general/results/chief
api POST /elections/general/results/chief/certificate
```

## A paper election

With `"paper": true` in its rules, envelopes and votes in person are logged and ruled on unopened, with
no `ballot`. Closing puts the accepted ones in **lots**. Staff open a lot's envelopes together, shuffle
the ballots, and have two accounts each send what they read. A count then takes the lots that are agreed.
This goes on from the shell above.

```sh
api POST /staff --json '{"name": "cal", "password": "another long password", "role": "clerk"}'
CAL=$(curl -s 127.0.0.1:8080/login --json '{"name": "cal", "password": "another long password"}' |
  sed 's/.*"token":"\([^"]*\)".*/\1/')

api PUT /elections/paper --json '{
  "name": "Paper election",
  "groups": ["North"],
  "races": [{"id": "chief", "title": "Chief", "seats": 1, "candidates": ["Ada", "Ben"]}],
  "rules": {
    "envelopes_due": "2026-11-03T20:00:00Z", "polls_close": "2026-11-03T20:00:00Z",
    "corrections_due": "2026-11-10T20:00:00Z", "required_details": ["signature", "witness"],
    "late": "needs_ruling", "replacement": "newest_packet", "in_person": "in_person_counts",
    "smallest_group": 3, "paper": true}}'

for n in 1 2 3 4 5; do
  api POST /elections/paper/voters --json '{"voters": [
    {"id": "V'$n'", "name": "Voter '$n'", "group": "North", "is_eligible": true}]}'
  api POST /elections/paper/envelopes --json '{"serial": "E'$n'", "voter_id": "V'$n'", "packet": 1,
    "received_at": "2026-11-01T12:00:00Z"}'
done

api POST /elections/paper/submissions/E5/rulings --json '{"decision": "reject", "reason": "It came unsealed."}'
api POST /elections/paper/close
api GET '/elections/paper/lots?status=unread'    # Lot 1 is E1 to E4.

api POST /elections/paper/lots/1/readings --json '{"ballots": [
  {"chief": ["Ada"]}, {"chief": ["Ben"]}, {"chief": ["Ada"]}, {}]}'
(TOKEN=$CAL; api POST /elections/paper/lots/1/readings --json '{"ballots": [
  {}, {"chief": ["Ada"]}, {"chief": ["Ada"]}, {"chief": ["Ben"]}]}')

api POST /elections/paper/counts
api GET /elections/paper/results/chief
api POST /elections/paper/results/chief/certificate
```

Closing and each later count make new lots for each entry of the breakdown, from its accepted submissions
that are in none yet. While one of its voters is pending, a random `smallest_group` of them wait. If fewer
than that are left, they all do. The rest are split in order of serial, as evenly as can be, into the fewest
lots of at most 25, or twice `smallest_group` if that's more. So after the last ruling the board counts to
make the last lots, and again once they're agreed.

A reading has one ballot for each serial, in any order. Enter an envelope that's empty, or has several
ballots, as one blank, `{}`.

| A lot's `status` | What comes next |
|-|-|
| `unread` | Any reading makes it `read_once` |
| `read_once` | The same account's next reading replaces its first. Another's makes it `agreed` if it has the same ballots, mark for mark. If not, both are discarded, it's `unread` again, and `disagreements` goes up |
| `agreed` | The next count makes it `counted`. Until then its submissions are `uncounted` |
| `counted` | Nothing. Its ballots are shuffled in with the rest, and its reading has left the data folder |

A reading is refused with 409 `already_agreed`, 409 `wrong_number` or 400 `bad_ballot`, in that order.

## A tie

A race is **tied** when candidates with equal votes are level for its last seat, so that only some of them
can have one. Once the election is final, its `tie` has those `candidates`, in the ballot's order, and how
many `seats` are left for them. Otherwise `tie` is null. The board draws names in public, and records them.
Had Ada and Ben been tied in the first election above, it would have sent this in place of the last line.

```sh
api POST /elections/general/results/chief/draw --json '{"drawn": ["Ben"], "reason": "Drawn from a basket."}'
```

That certifies the race, for good. Its `winners` are those with more votes than the tied candidates and
those drawn, in the ballot's order, and its certificate has the `draw` as it was sent. `tie` and the votes
stay as they were.

A draw is refused as a certificate is, with 404, 409 `not_closed` or 409 `already_certified`. Next comes
409 `no_tie`. Then it's 400 `bad_draw`, unless `drawn` has one name for each of the tie's seats, all different,
and all from its `candidates`.

## What needs a ruling

A pending submission lists its `needs`, each with a `type`.

| `type` | Why it's pending | What settles it |
|-|-|-|
| `missing_detail` | It lacks that `detail` | A correction in time, or a ruling |
| `late` | It missed its deadline, under `needs_ruling` | A ruling |
| `copy` | When it was logged, its voter's file already had that packet, or a vote in person, with any status | A ruling |
| `new_ruling` | The board rejected it, and then a correction was taken, which sets that rejection aside | A ruling |
| `challenge` | The challenge with that `number` is open | A ruling on the challenge |
| `waiting` | The one with that `serial` would replace it, and is pending | Settling that one |

A copy that comes after a sound submission in the board's order is just `replaced`, while that one stays sound.

A submission from an id that isn't on the roll is rejected and not pending, but the id may just be mistyped.
So after 409 `closed` and `still_voting`, closing gets 409 `not_on_roll` until the board has enrolled the id, or
its ruling to reject the submission stands. The message says how many are left, and names up to 20 serials. Before
closing, have a clerk log a mistyped one again, for the right voter and under a new serial.

**After closing, a rejection is final.** A rejected envelope's correction then gets 409 `closed`, even if it came
before `corrections_due`. So a board that closes before then should leave an envelope with a missing detail
pending, and reject it only once that time has passed.

### What a clerk's word can still decide
The service can't see an envelope, so with no ruling it takes a clerk's word for these. The voter's
history names the clerk.
- **Whose it is, and its choices.** The first envelope or vote in person that's logged for a voter is no copy,
  even if it's forged. The real one is then the copy, and if it's dated later, it's `replaced` and needs no
  ruling. `?status=replaced` finds those voters.
- **Which kind it is.** A first vote in person replaces an envelope under `in_person_counts`, and a first envelope
  replaces a vote in person under `absentee_counts`. Until envelopes are due, a clerk can issue a replacement
  packet and log it. That can replace or void an earlier one. Any of these can count after the board has
  rejected the voter's other submission, unless it upheld a challenge to the voter.
- **When it came.** The date decides whether a submission or a correction is in time, and under
  `first_received`, which of two packets counts. A correction that came too late is still taken if it's
  given a date between its envelope's and `corrections_due`, even after closing.
- **Whether a detail is missing, or has been supplied.** Until closing, a flag and a correction send any
  envelope that the board rejected back to it, though they can't make it count.

A clerk can also hold up a sound submission until the board rules, by a flag, a challenge or a backdated copy.

## The board's rules

| Rule | Meaning |
|-|-|
| `envelopes_due`, `polls_close` | The last moment for an envelope, and for a vote in person |
| `corrections_due` | The last moment for a voter to supply a missing detail |
| `required_details` | What an outer envelope has to show |
| `late` | `reject`, or `needs_ruling` |
| `replacement` | Which envelope counts: the `first_received`, or the `newest_packet`. With `voids_earlier`, a replacement cancels the earlier packets even if it never comes back |
| `in_person` | If a voter does both: `in_person_counts`, or `absentee_counts` |
| `smallest_group` | The fewest ballots that are reported together, from 3 to 1,000. Use 10 or more in a real election, since a small batch often votes all alike |
| `paper` | Optional. If it's true, ballots stay in their envelopes until they're opened in lots |

## Routes

The roles are `clerk`, `board` and `admin`, and each includes those before it. A field with `?` may be
left out, and `received_at` is then now. A refusal is `{"error": code, "message": text}`.

| Route | Who | Body, or what it does |
|-|-|-|
| `POST /login` | anyone | `name`, `password`. Send its `token` as a bearer token |
| `POST /logout`, `POST /password` | clerk | The second takes `old_password` and `new_password` |
| `GET /staff`, `POST /staff`, `DELETE /staff/:id` | admin | Lists, adds (`name`, `password`, `role`) and disables accounts |
| `GET /elections` | clerk | Lists them |
| `PUT /elections/:id` | board | Sets one up, as above |
| `GET /elections/:id` | clerk | Its setup, and how many submissions have each status |

These go after `/elections/:id`.

| Route | Who | Body, or what it does |
|-|-|-|
| `POST /voters` | board | Adds or changes up to 1,000 `voters`, as above |
| `GET /voters` | clerk | Their files, by `limit`, and `from` the last page's `next`. **`?status=pending` is what still needs a ruling** |
| `GET /voters/:voter`, `…/history` | clerk | One file, and who did what to it |
| `POST /voters/:voter/replacements` | clerk | `packet`, which is 2 for the first, and `reason` |
| `POST /voters/:voter/challenges` | clerk | `challenger`, `reason`, `serial?`. With no serial it's the voter who is challenged |
| `POST /voters/:voter/challenges/:number/rulings` | board | `decision` (`uphold` or `dismiss`), `reason` |
| `POST /envelopes` | clerk | `serial`, `voter_id`, `packet`, `ballot`, `missing?`, `received_at?`. On paper, a `ballot` gets 400 `paper_ballot` |
| `POST /in-person-votes` | clerk | `serial`, `voter_id`, `ballot`, `received_at?`. On paper, no `ballot` |
| `GET /submissions/:serial` | clerk | Its `status`, and what it `needs` or was `rejected_for` |
| `POST /submissions/:serial/missing-details` | clerk | `detail`. Only the board may flag one that it has waived |
| `POST /submissions/:serial/corrections` | clerk | `detail`, `received_at?`. One dated before its submission gets 400 `before_envelope` |
| `POST /submissions/:serial/rulings` | board | `decision` (`accept` or `reject`), `reason` |
| `POST /close` | board | Closes the election, and counts it, or on paper makes its lots. It waits for both deadlines, and for any unknown id |
| `GET /lots`, `GET /lots/:number` | clerk | `number`, `serials`, `status`, `read_by` and `disagreements`. The list is paged like voters, and takes a `status` |
| `POST /lots/:number/readings` | clerk | `ballots`, up to 16 MiB |
| `POST /counts` | board | Counts what has been accepted since, with what was held back. On paper, counts the agreed lots and makes new ones |
| `GET /results`, `GET /results/:race` | clerk | Progress and winners, and each `total` and `tie` once the election is final. One race then also comes `by_group` |
| `POST /results/:race/certificate` | board | Certifies it, unless it's tied |
| `POST /results/:race/draw` | board | `drawn`, `reason`. Certifies a tied race |

## When totals are shown, and what can still give a choice away

A closed election is **final** once nothing is pending and every accepted ballot is counted. Until
then `total` and `by_group` are null, even for a certified race, since the difference between two
totals could show how a late voter voted. `progress` says what's left, and `winners` is shown as soon
as it's beyond doubt. After the last ruling, the board counts again to take in what's `uncounted`.

Each entry of a final `by_group` has every accepted ballot of the groups that it names, including any
that were held back or accepted late. Which groups share an entry is settled at closing.

A race's `by_group` stays null if a whole entry **voted alike** in it: all of its ballots count for one
candidate, or all are blank, or all are overvoted. In a race for several seats, one shared mark is
enough, even if their other marks differ, since it would show that each of those voters made it.

The count that makes an election final erases every entry's votes in such a race from the data folder,
with its blanks and overvotes. The totals, the ballots kept for a recount, each entry's groups and number
of ballots, and the other races' breakdowns stay.

These can still give a choice away:
- **Everyone in an election votes alike,** even by one shared mark. The totals then show that each did.
- **An early winner, or the lack of one, is set beside very close final totals.** If Ada was certain
  to win with 9 ballots counted and 4 outstanding, and ends on 7 to Ben's 6, all 4 chose Ben.
  A late voter's entry can narrow that further, by showing what nobody in it chose.
- **Pending ballots are rejected until a winner appears.** That moment gives the exact lead among the
  ballots counted so far, and the final totals then show how the rest voted, taken together. The race
  needn't be close, if about as many are rejected as the winner leads by.
- **Nobody in an entry chose a candidate.** An entry of Ada 9, Ben 0 and 1 blank is shown, and says of
  each of its voters that they didn't choose Ben.
- **A hidden breakdown is set beside the totals.** A null `by_group` in a final election means that
  a whole entry voted alike. With 3 ballots in North, 7 in South, and Ada 6, Ben 2, Cy 2, it shows
  that all of North chose Ada.
- **Someone reads the data folder before the election is final,** or a backup from then. It has every
  entry's votes, even those that will be hidden. It also has the ballots held back, and a late one that's
  among them may be picked out by its entry's votes, or because they all voted alike. An election with
  too few ballots to count is never final, and keeps all that for good.
- **Someone reads it once the election is final.** It has who voted, and all that the results show. It
  also has each counted ballot, with no group or count, but with all its races together. So whoever can
  pick a ballot out by some of its marks learns the rest. A voter's unusual marks can do that, and so can
  a shown breakdown: if only North has votes for Di, the ballots for Di show how those voters of North
  chose in a hidden race. Erasing doesn't wipe the disk's freed blocks, so hand over a copy of the folder.
  **That copy has every election in the folder, and the staff's password hashes.** Any other election that isn't
  final, such as a runoff, still has its ballots beside their serials, or on paper its lots' readings. So give each
  election a `DATA` folder and a server of its own, before you set it up. If elections already share a folder, hand
  over no copy until every one of them is final and has been counted since its last ruling, which is never if one is
  too small to count. Passwords can be guessed from their hashes, so have all staff change theirs after the
  copy is made and before it's handed over, there and wherever else they use them.
- **The election was closed by an earlier release,** which stored no breakdown, and kept each entry's
  ballots apart. They're mixed only by a count that takes more ballots or erases votes. If it left ballots
  for a later count, they lost their groups, so its `by_group` is always null. If that release also made
  the last count, the data folder still has each count's ballots and votes apart, the first by entry.

### What lots can give away
Any staff can see whose envelopes are in a lot, so whatever is learned of its votes is about those voters.
A larger `smallest_group` makes most of these less likely.
- **Those who read a lot see all its ballots.** If it voted alike, even by one shared mark, they know that
  each of its voters made that mark, though no result shows it. If nobody in it chose Ben, they know that too.
  They may also know a ballot by its handwriting or its marks, and the service can't make them shuffle.
- **Readers can subtract.** The final results, less the lots that they read, are the votes of the other
  lots. If that leaves one lot, such as a late voter's, they learn its votes without opening it.
- **An early winner is about the lots counted so far.** With one lot of 4 counted and 3 ballots to come, Ada
  is certain only if all 4 chose her, and any staff can see that she is. Each further count can say as
  much of the lots that it adds. To avoid that, settle what's pending before closing, and count only once
  every lot is agreed.
- **A reading can be a guess.** Someone who never saw a `read_once` lot learns its ballots if their guess
  agrees. `read_by` then names them. A wrong guess discards the real reading, and shows only in `disagreements`.
- **The data folder has each reading beside its lot's serials** until a count takes it, and so do backups
  from then. One that was replaced or discarded stays there until the next count, or for a day. Until the
  election is final, an entry's stored votes are those of its counted lots, which may be just one.

Two accounts needn't be two people, and an admin can add accounts. Whoever holds two can have any reading counted.

## What's proved, checked and tested

The proofs are about calls that return, and take the store's own code on trust. Reading a request's
JSON, writing a reply's, and the handlers in src/routes/ that pass requests on are only tested.

**Proved: which ballot counts.** These go by what's on the voter's file, where a time is the clerk's word.
That the roll, submissions, flags, challenges and rulings are filed as they were sent is only tested.
- At most one of a voter's submissions is accepted. Its voter is on the roll and eligible, it was in
  time or excused, it has no detail outstanding, and every challenge to it was dismissed.
- Nobody loses their vote by sending more than one. If one is judged sound by itself, the voter has one
  that's accepted or pending. That a submission with no fault is judged sound is only tested.
- A submission is marked as a copy just if its file already had that packet, or a vote in person. Logging it
  replaces no other. A copy, or a submission that the board rejected, is accepted only after a ruling to accept it.
- Only a ruling changes what the board has decided about a submission or a challenge, and only about the
  one that it names. A submission can still be rejected with no ruling, as when its voter isn't eligible.
- A correction that's taken, and nothing else, sets its submission's rejection aside, until the next ruling.
  It's dated neither before that submission came nor in the future.
- A detail stays missing until it's corrected in time, or a ruling accepts that envelope. That waives just
  the details then missing, and only the board's flag of one ends its waiver.
- An open election can be closed just when both `envelopes_due` and `polls_close` have passed, and the board's
  rejection stands for each submission from an id that isn't on the roll. The number and the serials in a
  refusal are only tested.
- An election's accounting has each submission once, under its own status, as an envelope or a vote in
  person.
- `progress` gives how many voters have something pending, how many ballots the stored totals have, and
  how many more were accepted. An election is final just when nothing is pending and there are no more.

**Proved: the votes**
- Unless it's on paper, a submission that's logged before closing has a ballot sealed under its serial.
  In each race, that ballot counts for just the candidates chosen, or as blank or overvoted.
- A count opens just the accepted ballots that are still sealed. Each is added to its own group's entry,
  and is either added to the totals or held back. Then only pending submissions have a sealed ballot, so
  none is added twice.
- If the election is then final, its stored breakdown is left with no votes in any race that it hides.
  Erasing changes nothing else, and isn't done before then.
- The grouping that's worked out at closing has each group in just one entry. Unless there's only one,
  each entry's groups have enough ballots.
- Shuffling neither loses nor copies a ballot.
- A count adds to the totals either no ballots or at least `smallest_group`. While a sealed ballot is pending,
  a count that adds any holds back that many for later. With none pending, it adds all, unless they're too few.
- A race's `total` is shown just when the election is final, and is the stored one, name by name.
- `by_group` is shown only then, and no entry in it is too small or voted alike, whatever is stored.
  That's because both are checked on every read. Unless that hides the race, or its votes were erased,
  each entry that has ballots is shown as it's stored.
- Unless there was a draw, any winners that are shown or certified are different candidates, one for each
  seat. Each leads every loser by more than the ballots that are pending or uncounted.
- The certificate that's stored is the one in the reply, and the results show the one that's stored.
- Winners are found whenever they lead by more than the ballots that are pending or uncounted. That
  they're then shown is only tested.

**Proved: ties and draws**
- No `tie` is shown, and no draw is taken, until the election is final.
- A draw's winners are different candidates, one for each seat, and include those drawn. By the stored
  totals, no loser has more votes than any of them, or as many as one who wasn't drawn.
- Its certificate has the draw as it was sent, and the results show that certificate's winners. A draw
  changes no stored vote.
- A tie is found in a final election's totals just when candidates are level and only some of them can have
  a seat. It has just those candidates, and the seats left for them. That the results show this same tie
  is only tested.
- A draw settles a tie just when it names a different tied candidate for each of those seats. That the
  route then accepts it is only tested.

**Proved: paper ballots**
- A paper election logs no submission that comes with a ballot.
- A count's new lots have only accepted submissions that were in no lot before it. That none is in two of
  the new lots is checked at each count.
- The right number of an entry's waiting submissions go into lots. They're split into the fewest that aren't
  too large, as evenly as can be, and larger first. Finding which are waiting, and whether the entry has a
  pending voter, is only tested.
- A reading that's taken has one ballot for each serial. It makes a lot agreed just when another account's
  reading stands and has the same ballots, in any order. If that one differs, it's discarded.
- A reading that stands counts for just the candidates that were sent. So an agreed one counts for what
  both accounts sent.
- A count adds just the votes of the agreed lots' readings, each to the totals and to its lot's entry. Those
  lots are then counted and have no reading, and no other lot changes. That a lot's entry is that of its
  voters is checked by number at each count, and tested.

Each proof above is about one change or one reply. That a whole election counts every accepted ballot
exactly once is checked by number at each count, and tested vote by vote.

**Proved of every route,** and also checked on every change (src/state_rules.stet)
- An election's races and rules never change, and it never reopens.
- No election closes over a submission from an id that isn't on the roll, unless the board's rejection of it stands.
- No submission or challenge leaves its file, each change to a file adds a line to its history, and no
  history, certificate or draw is rewritten. What that line says is only tested.
- Only the board takes back a waiver, or makes a waived detail missing again.
- After closing, only a pending submission changes its status, and a new one is rejected. That a file
  has no serial twice, which this relies on, is checked at run time.
- Only a count changes the totals or a breakdown. It takes no vote out of the totals, and adds no
  ballots or at least a group's worth.
- Closing stores a breakdown, and which groups share an entry never changes.
- No sealed ballot is altered. Only a count removes one, and not while it's pending, and only a count
  changes those held back. This one is only proved, and isn't checked as well.
- Only a count of a paper election makes a lot. None is smaller than the smallest group, and its serials
  never change.
- A lot is agreed only after one reading, by adding an account that isn't its reader. After that it can
  only become counted, by a count, and then never changes.
- An agreed lot's stored reading never changes. This too is only proved.

**Proved: secrecy** (src/secrecy.stet). These limit what a reply can depend on. **They don't prove that
nobody can work out a voter's choices** from the winners, totals and breakdowns that are shown. See
"When totals are shown, and what can still give a choice away".

They cover every request about an election, apart from the few lines in src/requests.stet that send the
reply. They don't cover the routes for accounts, src/main.stet, the log, a panic, or how long a reply takes.
No other code may reach the store.
- No GET's reply or refusal depends on a stored ballot or reading. Votes reach it only through the sums that
  a count has saved.
- No write's reply or refusal depends on one either, apart from a count's and a reading's, below. Of the
  other writes, only certifying and drawing go by the saved sums.
- A ballot's choices make no difference to the reply that logs it, or to anything saved but the ballot
  itself, unless they name a race or a candidate that the election lacks.
- A reading's marks, and those of the one that's stored, make no difference to its reply or to the lot,
  except by whether another account's agrees, or by naming a race or a candidate that the election lacks.
- A count's reply or refusal goes by which serials are sealed or in agreed lots and how many ballots there
  are, and not by what any of them says.
- Until an election is final, its counted votes make no difference to the reply or refusal of any GET
  about it, of a request to certify, or of a draw, except through who is certain to win.
- A final `by_group`, shown or hidden, takes its votes from the stored breakdown alone, and not from what
  any one count took or held back. This doesn't cover an election that an earlier release closed with no
  breakdown.
- Erasing a stored breakdown's hidden votes changes no reply or refusal of a GET about that election.

**Checked on every change,** which is refused if it fails, but not proved (src/state_rules.stet)
- After a count, the ballots counted and held back are as many as were accepted, and the entries' votes
  add up to theirs. Once none is held back, a race may instead have no votes in any entry, and has to if
  it's hidden.
- Each group with accepted ballots is named in one entry, which has as many ballots as its groups.
  Unless it's the only entry, it isn't too small.
- On paper, those two go by the accepted submissions in counted lots, so an entry is empty until it has one.
- After a count, every serial in a lot is an accepted submission's, and is in just one lot, once.
- A lot that changes has a stored reading just if it's read once or agreed.
- A certified winner still leads every loser by more than the ballots outstanding, after any later
  count or certificate. With a draw, no ballot is outstanding, no loser has more votes than a winner, and
  those drawn are just the winners who are level with a loser.
- Only the board changes an election or its roll, records a draw, makes a ruling, or changes what's been ruled.
  A clerk can't clear a copy, and sets a rejection aside only by supplying a missing detail.

**Only tested,** besides what's named above
- Which submission each of the board's rules prefers or voids, the deadline for a replacement, and each
  route's role.
- What a file and the list of pending voters show, including what a submission needs.
- That a valid request is accepted, and so that a race can be certified while ballots are pending.
- That winners and tied candidates are in the ballot's order, that a final race has either winners or a tie
  before any draw, and which refusal a draw gets.
- That a final election's totals are those of all its accepted ballots, and never change. Whole
  elections are played at random, and their results are read after every change.
- Which groups share an entry, and the order of their names. The random elections are compared with a
  model that has no counts.
- That a paper election that's correctly read ends with the same totals and breakdowns as any other. Random
  ones are compared with the same model, and test/largest.py runs one election both ways.
- That every accepted submission on paper gets a lot in the end. Also the order of lots and serials, a
  reading's refusals, and that it's recorded under its sender's name.
- That on the whole server, the board can't tell what two voters chose, by mail and in person, through
  closing, a certificate and a later count.
- That the shuffle is even, that those held back are a random few, that the ballots kept for a recount
  are all there, and that a final election's stored data doesn't show which of two voters in an entry
  cast a late ballot.
- That the ballots that a count destroys, the votes that it erases and the readings that were discarded
  leave the data folder at once, or after a fault, within a day. That a counted reading does is tested
  only without faults.
- Elections that an earlier release closed with no breakdown, including the erasing of their votes. That an
  earlier release's copies and corrections keep their statuses.
- Staff acting at once, crashes and disk faults.
- The built server, by test/largest.py, with 3,000 voters and the most races, candidates and groups.
  With `VOTERS=200000`, closing took about 3 seconds, a later count 1.5, and the server used 500 MB.
  On paper, closing took 1 second and counting 8,000 lots took 2. A reading of 16 MiB takes under 1.
- That a file of any shape adds only so much work to a count or a read. With 6,000 files that each had
  100 envelopes and 100 challenges, closing took about 5 seconds.
