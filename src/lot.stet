// Accepted submissions of a paper election that staff open and shuffle together. Nothing here says
// how anyone voted.
import ./ballot_box { Accepted }
import ./election { GroupSize }
import ./mixing

pub type Stage = unread | read_once | agreed | counted

pub data Lot {
  entry: Size,         // its place in the breakdown
  groups: List<Text>,  // those of the entry's groups that have a ballot in it
  serials: List<Text>,
  stage: Stage = :unread,
  read_by: List<Text> = [],  // the names of the accounts whose readings stand, in order
  disagreements: Int = 0,
}

pub spec fn Lot.is_in(self, entry: Int?) -> Bool {
  if entry is some(at) { @entry == at } else { true }
}

// Whether nobody has read it yet, and it's large enough.
pub spec fn Lot.is_new(self, smallest: Int) -> Bool {
  @stage is :unread and @read_by.size == 0 and @disagreements == 0 and @serials.size >= smallest
}

// Divides up one entry's accepted submissions that are in no lot yet. While more may be accepted, a
// random group's worth waits, so that even one late ballot has others to be opened with.
pub fn divide(
  entry: Size,
  take waiting: List<Accepted>,
  smallest: GroupSize,
  expects_more: Bool,
) -> List<Lot> {
  claim every lot in result { lot.entry == entry and lot.is_new(smallest) }
  claim every lot in result {
    every serial in lot.serials { (old waiting).any(it => it.serial == serial) }
  }

  claim result.sum(lot => lot.serials.size)
    == mixing.to_count(old waiting.size, smallest, expects_more)

  mixing.shuffle(edit waiting)
  waiting.truncate(mixing.number_to_count(waiting.size, smallest, expects_more))
  prove every it in waiting { (old waiting).has(it) }
  waiting.sort_by(it => it.serial[..])
  prove every it in waiting { (old waiting).has(it) }
  parts = split(waiting, smallest)
  prove parts.sum(part => part.size) == waiting.size
  prove every part in parts {
    every it in part { waiting.has(it) }
  }

  prove every part in parts {
    every it in part { (old waiting).has(it) }
  }

  parts.map(part => lot_of(entry, part))
}

fn lot_of(entry: Size, submissions: [Accepted]) -> Lot {
  claim every serial in result.serials { submissions.any(it => it.serial == serial) }

  groups = Set.of(submissions.map(it => it.group)).keys()
  Lot { entry, groups, serials: submissions.map(it => it.serial) }
}

const usual_limit = 25

// The fewest parts that aren't too large, as even as they can be, and larger first.
fn split(items: [Accepted], smallest: GroupSize) -> List<List<Accepted>> {
  claim result.flat_map(part => part) == items
  claim (result.size - 1) * max(25, 2 * smallest) < items.size
  claim every part in result {
    min(smallest, items.size) <= part.size <= max(25, 2 * smallest)
  }

  claim every at, part in result {
    every later in result[at..] { 0 <= part.size - later.size <= 1 }
  }

  if items.is_empty() { return [] }

  number = items.size.ceil_div(max(usual_limit, 2 * smallest))
  (size, larger) = (items.size / number, items.size % number)
  var parts = List<List<Accepted>>(), from = 0
  for at in 0..number {
    invariant parts.size == at and from == at * size + min(at, larger)
    invariant parts.flat_map(part => part) == items[..from]
    invariant every n, part in parts {
      part.size == size + if n < larger { 1 } else { 0 }
    }

    to = from + size + if at < larger { 1 } else { 0 }
    parts.push(copy items[from..to])
    from = to
  }

  parts
}
