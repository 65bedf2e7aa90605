# Two Envelope Election

This is an HTTP service for an election board whose citizens vote from far away. It lets the staff rule on
each voter's outer envelope while the ballot inside stays sealed, and then it counts the ballots without
their names.

Clerks log envelopes, replacements, missing details, corrections, challenges and votes in person. The service
decides which of a voter's **submissions** counts, by rules that the board sets, and lists what still needs a
ruling. At closing it separates the accepted ballots from their names, shuffles them and counts them. If the
ballots are on paper, it says which envelopes to open together, and counts what two of the staff read in them.

This page shows [how to run an election](#running-an-election) and says [what's proved and what's only
tested](#whats-proved-and-whats-only-tested). The fine print comes after that, as a [reference](#reference) and
a list of [limits](#limits). Read the limits before a real election. NOTES.md has the rules that aren't given here.

## Running an election

Build the server and start it, with a name and a password for its first admin.

    stet build
    ADMIN_NAME=admin ADMIN_PASSWORD='a long password' tmp/main

It listens on 127.0.0.1:8080, and keeps its data in data/. `HOST`, `PORT` and `DATA` change those.
**Until a count opens it, that folder and its backups have each ballot unencrypted beside its voter's envelope.**
Guard them as you would the envelopes. If you may have to hand over an election's data, give each election a
folder and a server of its own before you set it up.

An election goes through five steps.
1. The board sets it up, with its races, its reporting groups and its rules, and enrolls the voters.
2. Clerks log what comes in. Each submission is then accepted, rejected, replaced or pending.
3. The board rules on what's pending, and closes the election after its deadlines. That makes the first count.
4. If anything was still pending, the board counts again after its last ruling, even if that was a rejection.
   The election is **final** once nothing is pending and every accepted ballot is counted, and only then are
   its totals shown. Destroy the earlier backups at that point.
5. The board certifies each race. It can do that sooner if the outstanding ballots couldn't change who wins.

Run the three examples below in order, in a second shell. Their deadlines have passed, so that they can close
at once. In the first, one envelope lacks a witness, the board accepts it anyway, and Ada wins by 3 to 1.

```sh
TOKEN=$(curl -s 127.0.0.1:8080/login --json '{"name": "admin", "password": "a long password"}' |
  sed 's/.*"token":"\([^"]*\)".*/\1/')
api() { method=$1 path=$2; shift 2; curl -s -X "$method" "127.0.0.1:8080$path" -H "Authorization: Bearer $TOKEN" "$@"; echo; }

api PUT /elections/general --json '{
  "name": "General election",
  "groups": ["North", "At large"],
  "races": [{"id": "chief", "title": "Chief", "seats": 1, "candidates": ["Ada", "Ben"]}],
  "rules": {
    "envelopes_due": "2026-11-03T20:00:00Z", "polls_close": "2026-11-03T20:00:00Z",
    "corrections_due": "2026-11-10T20:00:00Z", "required_details": ["signature", "witness"],
    "late": "needs_ruling", "replacement": "newest_packet", "in_person": "in_person_counts",
    "smallest_group": 3}}'

n=0
for choice in Ada Ben Ada Ada; do
  n=$((n + 1))
  api POST /elections/general/voters --json '{"voters": [
    {"id": "V'$n'", "name": "Voter '$n'", "group": "North", "is_eligible": true}]}'
  api POST /elections/general/envelopes --json '{"serial": "E'$n'", "voter_id": "V'$n'", "packet": 1,
    "received_at": "2026-11-01T12:00:00Z", "ballot": {"chief": ["'$choice'"]}}'
done

api POST /elections/general/submissions/E4/missing-details --json '{"detail": "witness"}'
api GET '/elections/general/voters?status=pending'
api POST /elections/general/submissions/E4/rulings --json '{"decision": "accept", "reason": "No witness was within reach."}'
api POST /elections/general/close
api GET /elections/general/results/chief
api POST /elections/general/results/chief/certificate
```

### A paper election

With `"paper": true` in the rules, submissions are logged and ruled on unopened, with no `ballot`. Closing puts
the accepted ones in **lots**. Staff open a lot's envelopes together, shuffle the ballots, and have two accounts
each send what they read. A count then takes the lots on which they agree.

```sh
api POST /staff --json '{"name": "cal", "password": "another long password", "role": "clerk"}'
CAL=$(curl -s 127.0.0.1:8080/login --json '{"name": "cal", "password": "another long password"}' |
  sed 's/.*"token":"\([^"]*\)".*/\1/')

api PUT /elections/paper --json '{
  "name": "Paper election",
  "groups": ["North"],
  "races": [{"id": "chief", "title": "Chief", "seats": 1, "candidates": ["Ada", "Ben"]}],
  "rules": {
    "envelopes_due": "2026-11-03T20:00:00Z", "polls_close": "2026-11-03T20:00:00Z",
    "corrections_due": "2026-11-10T20:00:00Z", "required_details": ["signature", "witness"],
    "late": "needs_ruling", "replacement": "newest_packet", "in_person": "in_person_counts",
    "smallest_group": 3, "paper": true}}'

for n in 1 2 3 4 5; do
  api POST /elections/paper/voters --json '{"voters": [
    {"id": "V'$n'", "name": "Voter '$n'", "group": "North", "is_eligible": true}]}'
  api POST /elections/paper/envelopes --json '{"serial": "E'$n'", "voter_id": "V'$n'", "packet": 1,
    "received_at": "2026-11-01T12:00:00Z"}'
done

api POST /elections/paper/submissions/E5/rulings --json '{"decision": "reject", "reason": "It came unsealed."}'
api POST /elections/paper/close
api GET '/elections/paper/lots?status=unread'    # Lot 1 is E1 to E4.

api POST /elections/paper/lots/1/readings --json '{"ballots": [
  {"chief": ["Ada"]}, {"chief": ["Ben"]}, {"chief": ["Ada"]}, {}]}'
(TOKEN=$CAL; api POST /elections/paper/lots/1/readings --json '{"ballots": [
  {}, {"chief": ["Ada"]}, {"chief": ["Ada"]}, {"chief": ["Ben"]}]}')

api POST /elections/paper/counts
api GET /elections/paper/results/chief
api POST /elections/paper/results/chief/certificate
```

### A tie

A race is **tied** when candidates with equal votes are level for its last seat, so that only some of them can
have one. The board draws names in public and records them, which certifies the race for good.

```sh
api PUT /elections/tied --json '{
  "name": "Tied election",
  "groups": ["North"],
  "races": [{"id": "chief", "title": "Chief", "seats": 1, "candidates": ["Ada", "Ben"]}],
  "rules": {
    "envelopes_due": "2026-11-03T20:00:00Z", "polls_close": "2026-11-03T20:00:00Z",
    "corrections_due": "2026-11-10T20:00:00Z", "required_details": ["signature", "witness"],
    "late": "needs_ruling", "replacement": "newest_packet", "in_person": "in_person_counts",
    "smallest_group": 3}}'

n=0
for choice in Ada Ben Ada Ben; do
  n=$((n + 1))
  api POST /elections/tied/voters --json '{"voters": [
    {"id": "V'$n'", "name": "Voter '$n'", "group": "North", "is_eligible": true}]}'
  api POST /elections/tied/envelopes --json '{"serial": "E'$n'", "voter_id": "V'$n'", "packet": 1,
    "received_at": "2026-11-01T12:00:00Z", "ballot": {"chief": ["'$choice'"]}}'
done

api POST /elections/tied/close
api GET /elections/tied/results/chief    # Its tie has Ada and Ben.
api POST /elections/tied/results/chief/draw --json '{"drawn": ["Ben"], "reason": "Drawn from a basket."}'
```

## What's proved, and what's only tested

A rule that's **proved** holds for every input. One that's **checked** is tested as the server runs, and a change
that would break it is refused. One that's **tested** has held for the examples and random elections that were tried.

The proofs are about calls that return, and take the store's own code on trust. Each covers one change or one
reply, and not a whole election. Reading a request's JSON, writing a reply's, each route's role and the handlers
that pass requests on are only tested. So is that a valid request is accepted, and so is all that happens when
staff act at once, the server crashes or the disk fails.

### Which ballot counts
- It's proved that at most one of a voter's submissions is accepted. Its voter is on the roll and eligible, it was
  in time or excused, it lacks no detail, and every challenge to it was dismissed. If one is judged sound by itself,
  the voter has one that's accepted or pending. The accounting has each submission once, under its own status.
- It's proved that only a ruling changes what the board has decided, except that a correction sets a rejection
  aside. A packet or a vote in person that's logged again is marked as a copy. A copy, or a submission that the
  board rejected, is accepted only after a ruling to accept it.
- It's proved that a detail stays missing until it's corrected in time or waived, and that only the board takes
  back a waiver. No correction is dated before its submission or in the future.
- It's proved that an open election can be closed just when both deadlines have passed and the board's rejection
  stands for each submission from an unknown id. It never reopens, and its races and rules never change. After
  closing, only a pending submission changes its status, and a new one is rejected. That relies on a check that
  no file has a serial twice.
- It's proved that no submission or challenge leaves its file, and that each change to a file adds a line to its
  history, which is never rewritten.
- It's checked that only the board changes an election, its roll or what's been ruled.
- It's only tested that the roll, submissions, flags, challenges and rulings are filed as they were sent, and that
  a submission with no fault is judged sound. The same goes for which submission each of the board's rules prefers
  or voids, the deadline for a replacement, and what a file, a history or a refusal to close shows.

### The count
- It's proved that a sealed ballot counts for just the candidates chosen, or as blank or overvoted, and is never
  altered. A count opens just the accepted ballots that are still sealed, adds each to its group's entry, and either
  adds it to the totals or holds it back. None can be added twice, and shuffling neither loses nor copies one.
- It's proved that only a count changes the totals, and that it adds no ballots or at least `smallest_group`.
  While a sealed ballot is pending, a count that adds any holds back that many. With none pending, it adds them
  all, unless they're too few.
- It's proved that the grouping that's worked out for closing has each group in just one entry, which is large
  enough unless it's the only one. Once it's stored, it never changes.
- It's checked at each count that the ballots counted and held back are as many as were accepted, that each entry
  has as many as its groups, and that the entries' votes add up to theirs unless they were erased. On paper, these
  checks go by the lots that are counted.
- It's only tested that a whole election ends with the votes of all its accepted ballots, and which groups share
  an entry. Random elections are compared with a plain model after every change. It's also only tested that the
  shuffle is even, that those held back are a random few, and that all the counted ballots are kept.

### Paper ballots
- It's proved that a paper election logs no ballot with a submission. A count's new lots have only accepted
  submissions that were in no lot before. They have the sizes given below, and their serials never change.
- It's proved that a stored reading counts for just the candidates that were sent. A lot becomes agreed just when
  a second account reads the same ballots, and its reading then never changes. A count adds just the agreed lots'
  readings, once, to the totals and to each lot's entry.
- It's checked that no submission is in two lots, and that a reading is stored only until it's discarded or counted.
- It's only tested that a lot belongs to its voters' entry, that the right submissions wait, and that each accepted
  one gets a lot in the end. So is that a paper election that's correctly read ends as any other would. The order
  of lots and serials, a reading's refusals and the name that it's recorded under are only tested too.

### Results, certificates and draws
- It's proved that `progress` is right, and that a race's `total` is the stored one and is shown just when the
  election is final. `by_group` is shown only then, and as it's stored. That no entry in it is too small or voted
  alike is checked on every read.
- It's proved that winners who are shown or certified without a draw fill the seats, and that each leads every
  loser by more than the ballots that are pending or uncounted. The certificate that's stored is the one in the
  reply and in the results, and it never changes. That its winners stay safe is checked at every later count.
- It's proved that no tie is shown, and no draw is taken, until the election is final. A draw's winners fill the
  seats and include those drawn. No loser has more votes than one of them, or as many as one who wasn't drawn. Its
  certificate has the draw as it was sent, and it changes no vote.
- It's proved that certain winners and ties are found whenever there are any, and that a draw settles a tie just
  when it names a different tied candidate for each seat. It's only tested that the routes then show them or take
  the draw, that names are in the ballot's order, and which refusal a draw gets.

### Secrecy
These proofs limit what a reply can depend on. **They don't prove that nobody can work out a voter's choices**
from what's shown, and [the limits](#what-the-results-can-give-away) say how someone might. They cover every
request about an election, apart from the few lines that send the reply. They don't cover the routes for accounts,
src/main.stet, the log, a panic, or how long a reply takes. No other code may reach the store.
- It's proved that no reply or refusal goes by what a stored ballot or reading says, except through the sums that
  a count has saved, or by whether two readings agree. Of the writes, only certifying and drawing go by those votes.
- It's proved that the marks sent with a submission or a reading make no difference to its reply, unless they
  name a race or a candidate that the election lacks, or decide whether two readings agree.
- It's proved that until an election is final, its counted votes affect no reply about it, except through who is
  certain to win. A final `by_group` doesn't go by what any one count took or held back.
- It's proved that the count that makes an election final erases its hidden votes by group, that none is erased
  sooner, and that erasing changes no reply about that election.
- It's only tested that the whole server keeps two voters' choices from the board, and that a final election's
  stored data doesn't show who cast a late ballot. So is that whatever a count destroys or erases leaves the data
  folder at once, or within a day after a fault. For a counted reading, that's tested only without faults.

### Size, and earlier releases
test/largest.py runs the built server with 3,000 voters and the most races, candidates and groups. With
`VOTERS=200000`, closing took about 3 seconds and a later count 1.5, and the server used 500 MB. With 6,000 files
that each had 100 envelopes and 100 challenges, closing took about 5 seconds.

Converting an earlier release's data is only tested. So are the breakdown and the erasing of an election that was
closed before breakdowns were stored.

## Reference

### The board's rules
An election's races, groups and rules can't be changed once it's set up. A deadline itself is in time.

| Rule | Meaning |
|-|-|
| `envelopes_due`, `polls_close` | The last moment for an envelope, and for a vote in person |
| `corrections_due` | The last moment for a voter to supply a missing detail |
| `required_details` | What an outer envelope has to show |
| `late` | `reject`, or `needs_ruling` |
| `replacement` | Which envelope counts: the `first_received`, or the `newest_packet`. With `voids_earlier`, a replacement cancels the earlier packets even if it never comes back |
| `in_person` | If a voter does both: `in_person_counts`, or `absentee_counts` |
| `smallest_group` | The fewest ballots that are reported together, from 3 to 1,000. Use 10 or more in a real election, since a small group often votes all alike |
| `paper` | Optional. If it's true, ballots stay in their envelopes until they're opened in lots |

### Routes

The roles are `clerk`, `board` and `admin`, and each includes those before it. A field with `?` may be
left out, and `received_at` is then now. A refusal is `{"error": code, "message": text}`.

| Route | Who | Body, or what it does |
|-|-|-|
| `POST /login` | anyone | `name`, `password`. Send its `token` as a bearer token |
| `POST /logout`, `POST /password` | clerk | The second takes `old_password` and `new_password` |
| `GET /staff`, `POST /staff`, `DELETE /staff/:id` | admin | Lists, adds (`name`, `password`, `role`) and disables accounts |
| `GET /elections` | clerk | Lists them |
| `PUT /elections/:id` | board | Sets one up, as above |
| `GET /elections/:id` | clerk | Its setup, and how many submissions have each status |

These go after `/elections/:id`.

| Route | Who | Body, or what it does |
|-|-|-|
| `POST /voters` | board | Adds or changes up to 1,000 `voters`, as above |
| `GET /voters` | clerk | Their files, by `limit`, and `from` the last page's `next`. **`?status=pending` is what still needs a ruling** |
| `GET /voters/:voter`, `…/history` | clerk | One file, and who did what to it |
| `POST /voters/:voter/replacements` | clerk | `packet`, which is 2 for the first, and `reason` |
| `POST /voters/:voter/challenges` | clerk | `challenger`, `reason`, `serial?`. With no serial it's the voter who is challenged |
| `POST /voters/:voter/challenges/:number/rulings` | board | `decision` (`uphold` or `dismiss`), `reason` |
| `POST /envelopes` | clerk | `serial`, `voter_id`, `packet`, `ballot`, `missing?`, `received_at?`. On paper, a `ballot` gets 400 `paper_ballot` |
| `POST /in-person-votes` | clerk | `serial`, `voter_id`, `ballot`, `received_at?`. On paper, no `ballot` |
| `GET /submissions/:serial` | clerk | Its `status`, and what it `needs` or was `rejected_for` |
| `POST /submissions/:serial/missing-details` | clerk | `detail`. Only the board may flag one that it has waived |
| `POST /submissions/:serial/corrections` | clerk | `detail`, `received_at?`. One dated before its submission gets 400 `before_envelope` |
| `POST /submissions/:serial/rulings` | board | `decision` (`accept` or `reject`), `reason` |
| `POST /close` | board | Closes the election, and counts it, or on paper makes its lots |
| `GET /lots`, `GET /lots/:number` | clerk | `number`, `serials`, `status`, `read_by` and `disagreements`. The list is paged like voters, and takes a `status` |
| `POST /lots/:number/readings` | clerk | `ballots`, up to 16 MiB |
| `POST /counts` | board | Counts what has been accepted since, with what was held back. On paper, counts the agreed lots and makes new ones |
| `GET /results`, `GET /results/:race` | clerk | Progress and winners, and each `total` and `tie` once the election is final. One race then also comes `by_group` |
| `POST /results/:race/certificate` | board | Certifies it, unless it's tied |
| `POST /results/:race/draw` | board | `drawn`, `reason`. Certifies a tied race |

### What needs a ruling
A pending submission lists its `needs`, each with a `type`.

| `type` | Why it's pending | What settles it |
|-|-|-|
| `missing_detail` | It lacks that `detail` | A correction in time, or a ruling |
| `late` | It missed its deadline, under `needs_ruling` | A ruling |
| `copy` | When it was logged, its voter's file already had that packet, or a vote in person, with any status | A ruling |
| `new_ruling` | The board rejected it, and then a correction was taken, which sets that rejection aside | A ruling |
| `challenge` | The challenge with that `number` is open | A ruling on the challenge |
| `waiting` | The one with that `serial` would replace it, and is pending | Settling that one |

A copy that comes after a sound submission in the board's order is just `replaced`, while that one stays sound.

### Closing
Closing gets 409 `closed` the second time, and 409 `still_voting` until both `envelopes_due` and `polls_close`
have passed. Next it gets 409 `not_on_roll` while there's a submission from an id that isn't on the roll, since the
id may be mistyped. The message says how many are left, and names up to 20 serials. The board has to enroll the id
or reject the submission, and a clerk can log a mistyped one again, for the right voter and under a new serial.

**After closing, a rejection is final.** A rejected envelope's correction then gets 409 `closed`, even if it came
before `corrections_due`. So a board that closes before then should leave an envelope with a missing detail
pending, and reject it only once that time has passed.

While anything is pending, a count **holds back** `smallest_group` random ballots to mix with the late ones. If
fewer than that would be left to count, they all wait. Until a later count takes them, they're `uncounted`.

### Lots
Each count of a paper election makes new lots for each entry of the breakdown, from its accepted submissions that
are in none yet. Submissions are held back in the same way, but entry by entry, while one of that entry's voters
is pending. The rest are split in order of serial, as evenly as can be, into the fewest lots of at most 25, or twice
`smallest_group` if that's more. So after the last ruling the board counts to make the last lots, and again once
they're agreed.

A reading has one ballot for each serial, in any order. Enter an envelope that's empty, or has several ballots,
as one blank, `{}`. A reading is refused with 409 `already_agreed`, 409 `wrong_number` or 400 `bad_ballot`, in
that order.

| A lot's `status` | What comes next |
|-|-|
| `unread` | Any reading makes it `read_once` |
| `read_once` | The same account's next reading replaces its first. Another's makes it `agreed` if it has the same ballots, mark for mark. If not, both are discarded, it's `unread` again, and `disagreements` goes up |
| `agreed` | The next count makes it `counted`. Until then its submissions are `uncounted` |
| `counted` | Nothing. Its ballots are shuffled in with the rest, and its reading has left the data folder |

### Results
Until an election is final, `total`, `by_group` and `tie` are null, even for a certified race, since the difference
between two totals could show how a late voter voted. `progress` says what's left, and `winners` is shown as soon
as the race could be certified.

`by_group` is the **breakdown**. Each of its **entries** has every accepted ballot of one or more reporting groups,
including any that were held back or accepted late. Which groups share an entry is settled at closing.

A race's `by_group` stays null if a whole entry **voted alike** in it, which means that all of its ballots count for
one candidate, or all are blank, or all are overvoted. In a race for several seats, one shared mark is enough. The
count that makes an election final erases every entry's votes in such a race from the data folder, with its blanks
and overvotes.

A `tie` has the tied `candidates`, in the ballot's order, and how many `seats` are left for them. After a draw, the
`winners` are those with more votes and those drawn, the certificate has the `draw`, and `tie` stays as it was.
A draw is refused as a certificate is, with 404, 409 `not_closed` or 409 `already_certified`. Next comes 409 `no_tie`.
Then it's 400 `bad_draw`, unless `drawn` has a different tied candidate for each of the tie's seats.

## Limits

### Mistakes that can't be mended
- **An election with a mistyped deadline can't be changed or deleted,** or closed before that deadline. Its ballots
  stay beside their serials until then.
- **A voter's file holds 100 submissions.** If it's full of rejected envelopes, the real one gets 409 `file_full`.
- **Swapping the data folder under a running server can split its data.** For a moment, what's acknowledged is saved
  only in the old folder. After that writes get 503, though `/healthz` still says `ok`. Stop the server first.

### What a clerk's word can still decide
The service can't see an envelope, so with no ruling it takes a clerk's word for these. The voter's
history names the clerk.
- **Whose it is, and its choices.** The first envelope or vote in person that's logged for a voter is no copy,
  even if it's forged. The real one is then the copy, and if it's dated later, it's `replaced` and needs no
  ruling. `?status=replaced` finds those voters.
- **Which kind it is.** A first vote in person replaces an envelope under `in_person_counts`, and a first envelope
  replaces a vote in person under `absentee_counts`. Until envelopes are due, a clerk can issue a replacement
  packet and log it. That can replace or void an earlier one. Any of these can count after the board has
  rejected the voter's other submission, unless it upheld a challenge to the voter.
- **When it came.** The date decides whether a submission or a correction is in time, and under
  `first_received`, which of two packets counts. A correction that came too late is still taken if it's
  given a date between its envelope's and `corrections_due`, even after closing.
- **Whether a detail is missing, or has been supplied.** Until closing, a flag and a correction send any
  envelope that the board rejected back to it, though they can't make it count.

A clerk can also hold up a sound submission until the board rules, by a flag, a challenge or a backdated copy.

### What the results can give away
- **Whoever sends an envelope's ballot sees its choices,** so that should be a scanner and not a person.
- **If everyone in an election votes alike,** even by one shared mark, the totals show that each did.
- **Whoever knows an entry's other ballots learns the last one.** A board could enroll nine made-up voters beside
  a lone real one, and have a blank ballot logged for each. The histories would show who did that.
- **An entry shows whom none of its voters chose.** One with Ada 9, Ben 0 and 1 blank says of each of its voters
  that they didn't choose Ben.
- **A hidden breakdown can be set beside the totals.** With 3 ballots in North, 7 in South, and Ada 6, Ben 2, Cy 2,
  a null `by_group` shows that all of North chose Ada.
- **An early winner, or the lack of one, can be set beside very close final totals.** If Ada was certain to win with
  9 ballots counted and 4 outstanding, and ends on 7 to Ben's 6, all 4 chose Ben. A late voter's entry can narrow
  that further.
- **The board can reject pending ballots until a winner appears.** That moment gives the exact lead among the ballots
  counted so far, and the final totals then show how the rest voted, taken together. The race needn't be close, if
  about as many are rejected as the winner leads by.

### What the data folder can give away
- **Before an election is final,** the folder and its backups have every entry's votes, even those that will be
  hidden. They also have the ballots held back, and a late one among them may be picked out by its entry's votes, or
  because they all voted alike. An election with too few ballots to count is never final, and keeps all that for good.
- **Once it's final,** the folder has who voted, and all that the results show. It also has each counted ballot, with
  no group or count, but with all its races together. So whoever can pick a ballot out by some of its marks learns
  the rest. A voter's unusual marks can do that, and so can a shown breakdown. If only North has votes for Di, the
  ballots for Di show how those voters of North chose in a hidden race.
- **Erasing doesn't wipe the disk's freed blocks,** so hand over a copy of the folder, and not the disk.
- **A copy has every election in the folder,** such as a runoff whose ballots are still beside their serials. If
  elections share a folder, hand over no copy until each is final and has been counted since its last ruling.
- **A copy has the staff's password hashes,** from which passwords can be guessed. So have all staff change theirs
  after the copy is made and before it's handed over, there and wherever else they use them.

### What lots can give away
Any staff can see whose envelopes are in a lot, so whatever is learned of its votes is about those voters.
A larger `smallest_group` makes most of these less likely.
- **Those who read a lot see all its ballots.** If it voted alike, even by one shared mark, they know that
  each of its voters made that mark, though no result shows it. If nobody in it chose Ben, they know that too.
  They may also know a ballot by its handwriting or its marks, and the service can't make them shuffle.
- **Readers can subtract.** The final results, less the lots that they read, are the votes of the other
  lots. If that leaves one lot, such as a late voter's, they learn its votes without opening it.
- **An early winner is about the lots counted so far.** With one lot of 4 counted and 3 ballots to come, Ada
  is certain only if all 4 chose her, and any staff can see that she is. Each further count can say as
  much of the lots that it adds. To avoid that, settle what's pending before closing, and count only once
  every lot is agreed.
- **A reading can be a guess.** Someone who never saw a `read_once` lot learns its ballots if their guess
  agrees. `read_by` then names them. A wrong guess discards the real reading, and shows only in `disagreements`.
- **The data folder has each reading beside its lot's serials** until a count takes it, and so do backups
  from then. One that was replaced or discarded stays there until the next count, or for a day. Until the
  election is final, an entry's stored votes are those of its counted lots, which may be just one.

Two accounts needn't be two people, and an admin can add accounts. Whoever holds two can have any reading counted.

### Data from earlier releases
This release opens an earlier one's data, but an earlier one may not start on data that this one has opened. To be
able to go back, take a backup first. After upgrading, count each final election again, to erase the votes that it hides.
- A release that didn't mark copies left none, though a later submission can be a copy of one that it logged. Its
  corrections set no rejection aside. A waiver from a release that didn't store them isn't protected from a clerk's flag.
- The first releases stored no breakdown, and kept each entry's ballots apart. Those are mixed only by a count that
  takes more ballots or erases votes. If such a release left ballots for a later count, they lost their groups, so
  `by_group` is always null. If it also made the last count, the folder still has each count's ballots and votes
  apart, the first by entry.
