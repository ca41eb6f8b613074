// Lines up a learner's whole output with the teacher's, so that one record which is left out or
// added doesn't make all the later ones wrong. It's a guess at what the learner meant.
import ./lines { Record }

// The most records that are skipped at one place, from both outputs together.
const max_skipped = 20

const listed_mistakes = 5

// A number of records in each output, or the position that comes after so many.
pub data Place { teacher: Size, learner: Size }

pub type Kind = wrong | missing | extra

pub data Difference { kind: Kind, at: Place }

pub data Comparison {
  right: Size = 0,
  wrong: Size = 0,
  missing: Size = 0,
  extra: Size = 0,
  first_mistakes: List<Difference> = [],
  // Where each record that's counted as right is.
  matches: ProofOnly<List<Place>> = proof_only([]),
}

pub fn Comparison.mistakes(self) -> Int { @wrong + @missing + @extra }

pub fn compare(expected: [Record], yours: [Record]) -> Comparison {
  // Each record of either output is counted exactly once.
  claim result.right + result.wrong + result.missing == expected.size
  claim result.right + result.wrong + result.extra == yours.size

  // A record is right only if both wrote it, and none is matched twice.
  claim result.right == result.matches.size and are_shared(result.matches, expected, yours)

  claim (result.wrong + result.missing + result.extra == 0) == (expected == yours)
  claim result.first_mistakes.size == min(result.wrong + result.missing + result.extra, 5)

  var found = Comparison {}
  loop {
    at = found.next_place()
    (theirs, mine) = (expected[at.teacher..], yours[at.learner..])
    if theirs.is_empty() and mine.is_empty() { return found }
    if mine.is_empty() {
      found.add(:missing)
    } else if theirs.is_empty() {
      found.add(:extra)
    } else if theirs[0] == mine[0] {
      found.right += 1
      found.matches = proof_only(found.matches + [at])
    } else if best_skip(theirs, mine) is some(skip) {
      found.add_skipped(skip)
    } else {
      found.add(:wrong)
    }
  }
}

// Whether both outputs have the same record at each place, and the places move forward in both.
spec fn are_shared(places: [Place], expected: [List<u8>], yours: [List<u8>]) -> Bool {
  (every place in places { is_level(place, expected, yours) }) and every at in 1..places.size {
    places[at - 1].teacher < places[at].teacher and places[at - 1].learner < places[at].learner
  }
}

spec fn is_level(place: Place, expected: [List<u8>], yours: [List<u8>]) -> Bool {
  place.teacher < expected.size
    and place.learner < yours.size
    and expected[place.teacher] == yours[place.learner]
}

// The first record of each output that hasn't been counted.
fn Comparison.next_place(self) -> Place {
  Place { teacher: @right + @wrong + @missing, learner: @right + @wrong + @extra }
}

fn Comparison.add(edit self, kind: Kind) {
  if @first_mistakes.size < listed_mistakes {
    @first_mistakes.push(Difference { kind, at: @next_place() })
  }

  match kind {
    :wrong => @wrong += 1
    :missing => @missing += 1
    :extra => @extra += 1
  }
}

fn Comparison.add_skipped(edit self, skip: Place) {
  pairs = min(skip.teacher, skip.learner)
  for _ in 0..pairs { @add(:wrong) }
  for _ in pairs..skip.teacher { @add(:missing) }
  for _ in pairs..skip.learner { @add(:extra) }
}

const skips: List<Place> = ranked_skips()

// The fewest records come first, then the most even skip, and then more of the teacher's.
fn ranked_skips() -> List<Place> {
  var all = List<Place>()
  for total in 1..=max_skipped {
    for teacher in 0..=total { all.push(Place { teacher, learner: total - teacher }) }
  }

  all.sorted_by(skip => {
    (skip.teacher + skip.learner, (skip.teacher - skip.learner).abs(), skip.learner)
  })
}

// How many records to skip to bring two equal ones level.
fn best_skip(expected: [Record], yours: [Record]) -> Place? {
  for skip in skips {
    if skip.teacher >= expected.size or skip.learner >= yours.size { continue }
    if expected[skip.teacher] == yours[skip.learner] { return skip }
  }

  none
}
