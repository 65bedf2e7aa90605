// What the board decides before any envelope comes in: the races, the reporting groups and the
// rules.
import error
import json { Json }
import unicode
import ./voter_file { Reason }

// An id that the board or a clerk chooses, such as an enrollment number. It can go in a path.
pub type Code = Text where is_code(it), "must be 1 to 40 letters, digits, dashes or underscores"

fn is_code(text: Str) -> Bool {
  1 <= text.size <= 40 and text.bytes.all(b => b.is_letter() or b.is_digit() or b is '-' | '_')
}

pub type Name = Text where it.size <= 200 and not it.is_blank(), "must be 1 to 200 bytes, not blank"

fn are_distinct(names: [Name]) -> Bool {
  Set.of(names.map(name => unicode.name_key(name))).size == names.size
}

// A ballot keeps one bit for each of a race's candidates.
pub const max_candidates = 64

type Candidates = List<Name>
  where 1 <= it.size <= max_candidates and are_distinct(it), "must be 1 to 64 different names"

pub type Seats = Int where 1 <= it <= max_candidates

// A voter may mark up to `seats` candidates, and that many win.
pub data Race { id: Code, title: Name, seats: Seats = 1, candidates: Candidates }
  where seats <= candidates.size, "needs a candidate for each seat"

pub proof fn Race.names_differ(self) { claim @candidates.all_distinct(name => name) }

// Which of a voter's envelopes counts once they've been sent a replacement packet. With
// `voids_earlier`, the earlier packets can't count even if the replacement never comes back.
pub type ReplacementRule = first_received | newest_packet | voids_earlier

// Which ballot counts if a voter both mails one and votes in person.
pub type InPersonRule = in_person_counts | absentee_counts

pub type LateRule = reject | needs_ruling

// In a group of two, each voter could work out the other's choices.
pub type GroupSize = Int where 3 <= it <= 1_000

pub type Details = List<Code>
  where it.size <= 20 and Set.of(it).size == it.size, "must be at most 20 different details"

pub data Rules {
  envelopes_due: Moment,
  polls_close: Moment,
  corrections_due: Moment,
  required_details: Details,  // what an outer envelope has to show, such as "signature"
  late: LateRule,
  replacement: ReplacementRule,
  in_person: InPersonRule,
  smallest_group: GroupSize,  // the fewest ballots whose votes may be reported together
  paper: Bool? = none,        // optional, so that a setup which left it out is shown without it
}

// Whether ballots stay in their envelopes until after closing, and are then read in lots.
pub fn Rules.is_paper(self) -> Bool { @paper == true }

type Races = List<Race>
  where 1 <= it.size <= 50 and Set.of(it.map(race => race.id)).size == it.size,
    "must be 1 to 50 races with different ids"

type Groups = List<Name>
  where 1 <= it.size <= 200 and are_distinct(it), "must be 1 to 200 different names"

pub data Setup { name: Name, rules: Rules, groups: Groups, races: Races }
pub Setup is Json

pub fn Setup.position_of(self, race_id: Str) -> Size {
  error.found(@races.find_where(race => race.id[..] == race_id))
}

// The names that won a public draw among tied candidates, as the board sent them.
pub data Draw { drawn: List<Text>, reason: Reason }
pub Draw is Json

// `by` is the name of a staff account. Only a tied race's has a `draw`.
pub data Certificate { winners: List<Text>, at: Moment, by: Text, draw: Draw? = none }
pub Certificate is Json

pub data Election {
  setup: Setup,
  counts: Int = 0,  // how many have been made, of which the first was at closing
  certificates: Map<Text, Certificate> = Map(),  // by race id
}

pub fn Election.is_closed(self) -> Bool { @counts > 0 }
