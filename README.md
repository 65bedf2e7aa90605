# Two Envelope Election

An HTTP service for an election board whose citizens vote from far away. Clerks log envelopes,
replacements, missing details, corrections, challenges and votes in person. The service decides
which submission counts for each voter, and lists what still needs a ruling, without showing any
ballot. At closing it separates the accepted ballots from their names, shuffles them and counts them.

NOTES.md has the open questions, and the rules that aren't given here.

## Running it

    stet build
    ADMIN_NAME=admin ADMIN_PASSWORD='a long password' tmp/main

It listens on 127.0.0.1:8080, and keeps its data in data/. `HOST`, `PORT` and `DATA` change those.
**Until a count opens it, that folder and its backups have each ballot beside its voter's envelope.**
Guard them as you would the envelopes, and destroy the earlier backups once the election is final.

This runs a small election. Its deadlines have passed, so that it can close at once.

```sh
TOKEN=$(curl -s 127.0.0.1:8080/login --json '{"name": "admin", "password": "a long password"}' |
  sed 's/.*"token":"\([^"]*\)".*/\1/')
api() { method=$1 path=$2; shift 2; curl -s -X "$method" "127.0.0.1:8080$path" -H "Authorization: Bearer $TOKEN" "$@"; echo; }

api PUT /elections/general --json '{
  "name": "General election",
  "groups": ["North", "At large"],
  "races": [{"id": "chief", "title": "Chief", "seats": 1, "candidates": ["Ada", "Ben"]}],
  "rules": {
    "envelopes_due": "2026-11-03T20:00:00Z", "polls_close": "2026-11-03T20:00:00Z",
    "corrections_due": "2026-11-10T20:00:00Z", "required_details": ["signature", "witness"],
    "late": "needs_ruling", "replacement": "newest_packet", "in_person": "in_person_counts",
    "smallest_group": 3}}'

n=0
for choice in Ada Ben Ada Ada; do
  n=$((n + 1))
  api POST /elections/general/voters --json '{"voters": [
    {"id": "V'$n'", "name": "Voter '$n'", "group": "North", "is_eligible": true}]}'
  api POST /elections/general/envelopes --json '{"serial": "E'$n'", "voter_id": "V'$n'", "packet": 1,
    "received_at": "2026-11-01T12:00:00Z", "ballot": {"chief": ["'$choice'"]}}'
done

api POST /elections/general/submissions/E4/missing-details --json '{"detail": "witness"}'
api GET '/elections/general/voters?status=pending'
api POST /elections/general/submissions/E4/rulings --json '{"decision": "accept", "reason": "No witness was within reach."}'
api POST /elections/general/close
api GET /elections/general/results/chief
api POST /elections/general/results/chief/certificate
```

## The board's rules

| Rule | Meaning |
|-|-|
| `envelopes_due`, `polls_close` | The last moment for an envelope, and for a vote in person |
| `corrections_due` | The last moment for a voter to supply a missing detail |
| `required_details` | What an outer envelope has to show |
| `late` | `reject`, or `needs_ruling` |
| `replacement` | Which envelope counts: the `first_received`, or the `newest_packet`. With `voids_earlier`, a replacement cancels the earlier packets even if it never comes back |
| `in_person` | If a voter does both: `in_person_counts`, or `absentee_counts` |
| `smallest_group` | The fewest ballots that are reported together, from 3 to 1,000. Use 10 or more in a real election, since a small batch often votes all alike |

## Routes

The roles are `clerk`, `board` and `admin`, and each includes those before it. A field with `?` may be
left out, and `received_at` is then now. A refusal is `{"error": code, "message": text}`.

| Route | Who | Body, or what it does |
|-|-|-|
| `POST /login` | anyone | `name`, `password`. Send its `token` as a bearer token |
| `POST /logout`, `POST /password` | clerk | The second takes `old_password` and `new_password` |
| `GET /staff`, `POST /staff`, `DELETE /staff/:id` | admin | Lists, adds (`name`, `password`, `role`) and disables accounts |
| `GET /elections` | clerk | Lists them |
| `PUT /elections/:id` | board | Sets one up, as above |
| `GET /elections/:id` | clerk | Its setup, and how many submissions have each status |

These go after `/elections/:id`.

| Route | Who | Body, or what it does |
|-|-|-|
| `POST /voters` | board | Adds or changes up to 1,000 `voters`, as above |
| `GET /voters` | clerk | Their files, by `limit`, and `from` the last page's `next`. **`?status=pending` is what still needs a ruling** |
| `GET /voters/:voter`, `…/history` | clerk | One file, and who did what to it |
| `POST /voters/:voter/replacements` | clerk | `packet`, which is 2 for the first, and `reason` |
| `POST /voters/:voter/challenges` | clerk | `challenger`, `reason`, `serial?`. With no serial it's the voter who is challenged |
| `POST /voters/:voter/challenges/:number/rulings` | board | `decision` (`uphold` or `dismiss`), `reason` |
| `POST /envelopes` | clerk | `serial`, `voter_id`, `packet`, `ballot`, `missing?`, `received_at?` |
| `POST /in-person-votes` | clerk | `serial`, `voter_id`, `ballot`, `received_at?` |
| `GET /submissions/:serial` | clerk | Its `status`, and what it `needs` or was `rejected_for` |
| `POST /submissions/:serial/missing-details` | clerk | `detail` |
| `POST /submissions/:serial/corrections` | clerk | `detail`, `received_at?` |
| `POST /submissions/:serial/rulings` | board | `decision` (`accept` or `reject`), `reason` |
| `POST /close` | board | Closes the election, and counts it |
| `POST /counts` | board | Counts what has been accepted since, with what was held back |
| `GET /results`, `GET /results/:race` | clerk | Progress and winners, and each `total` once the election is final. One race then also comes `by_group` |
| `POST /results/:race/certificate` | board | Certifies it |

## When totals are shown, and what can still give a choice away

A closed election is **final** once nothing is pending and every accepted ballot is counted. Until
then `total` and `by_group` are null, even for a certified race, since the difference between two
totals could show how a late voter voted. `progress` says what's left, and `winners` is shown as soon
as it's beyond doubt. After the last ruling, the board counts again to take in what's `uncounted`.

Each entry of a final `by_group` has every accepted ballot of the groups that it names, including any
that were held back or accepted late. Which groups share an entry is settled at closing.

A race's `by_group` stays null if a whole entry **voted alike** in it: all of its ballots count for one
candidate, or all are blank, or all are overvoted. In a race for several seats, one shared mark is
enough, even if their other marks differ, since it would show that each of those voters made it.

These can still give a choice away:
- **Everyone in an election votes alike,** even by one shared mark. The totals then show that each did.
- **An early winner, or the lack of one, is set beside very close final totals.** If Ada was certain
  to win with 9 ballots counted and 4 outstanding, and ends on 7 to Ben's 6, all 4 chose Ben.
  A late voter's entry can narrow that further, by showing what nobody in it chose.
- **A hidden breakdown is set beside the totals.** A null `by_group` in a final election means that
  a whole entry voted alike. With 3 ballots in North, 7 in South, and Ada 6, Ben 2, Cy 2, it shows
  that all of North chose Ada.
- **Someone reads the data folder.** It has every entry's votes, even those that are hidden. Until the
  election is final it also has the ballots held back, and a late one that's among them may be picked
  out by its entry's votes. No counted ballot is stored with its group or its count.
- **The election was closed by an earlier release,** which stored no breakdown. If it left ballots for
  a later count, they lost their groups, so its `by_group` is always null. If that release also made
  the last count, the data folder still has each count's ballots apart.

## What's proved, checked and tested

**Proved**
- At most one of a voter's submissions is accepted. Its voter is on the roll and eligible, it was in
  time or excused, it has no detail outstanding, and every challenge to it was dismissed.
- A voter who has a submission that would count by itself has one that's accepted or pending.
- Adding a voter's file to the accounting adds each submission once, under one status.
- No GET's reply or refusal depends on a stored ballot, only on the tallies that a count has saved.
  This covers the functions listed in src/secrecy.stet, which are those the routes call.
- Until an election is final, its counted votes make no difference to the reply or refusal of any GET
  about it, or of a request to certify, except through who is certain to win. This covers the same
  functions, and `certify`. It takes the progress as given, and working that out is only tested. It
  doesn't cover the other writes, whose replies have no votes, or how long a reply takes.
- A final `by_group`, shown or hidden, is read from the stored breakdown, and doesn't depend on the
  counts' votes or on the ballots held back. That the right ballots were added to the breakdown is only
  tested. This doesn't cover an election that an earlier release closed.
- A candidate's votes in a batch are the number of its ballots that mark them and aren't overvoted.
  Packing and unpacking the marks, and adding up the batches, are only tested.
- Shuffling neither loses nor copies a ballot, and nor does combining groups at closing. Given a group's
  worth of ballots then, no combined group is too small. A count takes no ballots or at least a group's
  worth. While more are expected, a count that takes any leaves a group's worth for later.
- Given a race's totals and the number of ballots outstanding, nobody could catch a candidate who's
  picked as a winner. Working out that number and looking up the winners' names are only tested, and
  so is that winners are picked whenever they're certain.

**Checked on every change,** which is refused if it fails (src/state_rules.stet)
- No submission leaves its file, and no history or certificate is rewritten.
- After closing, only a pending submission changes its status.
- Only a count changes the votes. It takes none out of the totals, and adds no ballots or at least a
  group's worth. After it, the ballots counted and held back are as many as were accepted.
- Which groups share an entry never changes. Each group with accepted ballots is named in one entry,
  which has as many ballots as its groups. Unless it's the only entry, it isn't too small.
- A certified winner leads every loser by more than the ballots outstanding.
- Only the board changes an election or its roll.

**Only tested**
- Which submission each of the board's rules prefers, the deadlines for actions, and each route's role.
- That a final election shows totals, that they're those of the accepted ballots, and that they never
  change. Whole elections are played at random, and their results are read after every change.
- That a race can be certified while ballots are pending, if its winner is beyond doubt.
- Which groups share an entry, that its votes are those of its groups' ballots, and that a race is hidden
  just when a whole entry voted alike. The random elections are compared with a model that has no counts.
- That the shuffle is even, and that a final election's stored data doesn't show which of two voters in
  an entry cast a late ballot.
- Elections that an earlier release closed.
- Staff acting at once, crashes and disk faults.
- The built server, by test/largest.py, with 3,000 voters and the most races, candidates and groups.
  With `VOTERS=200000`, closing took about 3 seconds, a later count 1.5, and the server used 500 MB.
