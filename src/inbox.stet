// Sorts out the amendments that arrived, which may be repeated, out of order or missing.
import ./slots { Instructions, Leg, legs_of, lists }

pub type AmendmentNumber = u32 where it >= 1

// What a leg's line can say of all of the leg's meals.
pub table Mark | word: Str {
  full         | "FULL"
  cancel       | "CANCEL"
}

// Two copies of an amendment say the same if they're equal.
pub data Amendment {
  number: AmendmentNumber,
  instructions: Instructions,
  // The legs that it marks NEW.
  new_legs: Set<Leg> = Set(),
  marks: Map<Leg, Mark> = Map(),
  // Its heading is marked FULL.
  is_whole_order: Bool = false,
} where marks_fit_meals(marks, instructions)

// A FULL leg has meals, and a CANCEL leg has none.
fn marks_fit_meals(marks: Map<Leg, Mark>, instructions: Instructions) -> Bool {
  claim result == every leg, mark in marks { lists(instructions, leg) == (mark is :full) }

  if marks.is_empty() { return true }
  with_meals = legs_of(instructions)
  marks.all((leg, mark) => with_meals.has(leg) == (mark is :full))
}

pub spec fn Amendment.names(self, leg: Leg) -> Bool { lists(@instructions, leg) or @marks.has(leg) }

pub spec fn Amendment.says_cancel(self, leg: Leg) -> Bool { @marks.get(leg) == Mark.cancel }

pub spec fn Amendment.cancels(self, leg: Leg) -> Bool {
  @says_cancel(leg) or (@is_whole_order and not lists(@instructions, leg))
}

// Whether it replaces every count on the leg, by 0 if it doesn't give one.
pub spec fn Amendment.restates(self, leg: Leg) -> Bool { @is_whole_order or @marks.has(leg) }

// A run of amendments that never arrived, with both ends included.
pub data Gap { first: Int, last: Int }

pub spec fn first_copy(amendments: [Amendment], number: Int) -> Int? {
  amendments.find_where(amendment => amendment.number == number)
}

pub spec fn copies_differ(amendments: [Amendment], number: Int) -> Bool {
  first_copy(amendments, number) is some(first)
    and any other in amendments { other.number == number and other != amendments[first] }
}

pub spec fn is_lost(amendments: [Amendment], number: Int) -> Bool {
  (every amendment in amendments { amendment.number != number })
    or copies_differ(amendments, number)
}

pub spec fn nothing_is_lost(amendments: [Amendment], from: Int, through: Int) -> Bool {
  every number in max(from, 1)..through + 1 { not is_lost(amendments, number) }
}

// The number is the highest of any amendment that passes the test, or 0 if none does.
pub spec fn is_highest(number: Int, amendments: [Amendment], test: fn(Amendment) -> Bool) -> Bool {
  (every amendment in amendments { not test(amendment) or amendment.number <= number })
    and (number == 0
      or any amendment in amendments { test(amendment) and amendment.number == number })
}

// The gaps are the numbers up to `through` that never arrived. They're in order, and as few as can
// be, so only one list will do.
pub spec fn lists_missing(gaps: [Gap], amendments: [Amendment], through: Int) -> Bool {
  are_separate_runs(gaps) and every number: Int {
    is_in_a_gap(gaps, number) == (1 <= number <= through and first_copy(amendments, number) is none)
  }
}

pub spec fn is_in_a_gap(gaps: [Gap], number: Int) -> Bool {
  any gap in gaps { gap.first <= number <= gap.last }
}

spec fn are_separate_runs(gaps: [Gap]) -> Bool {
  (every gap in gaps { gap.first <= gap.last })
    and every i in 1..gaps.size { gaps[i - 1].last + 1 < gaps[i].first }
}

// The numbers are those whose copies differ, in order and once each.
pub spec fn lists_disputed(numbers: [Int], amendments: [Amendment]) -> Bool {
  (every i in 1..numbers.size { numbers[i - 1] < numbers[i] })
    and every number: Int { numbers.has(number) == copies_differ(amendments, number) }
}

pub data Inbox {
  // For each number that arrived, the position of its first copy among the amendments.
  first_copies: Map<Int, Int>,
  // The numbers whose copies differ. Trusting either copy would make the result depend on which
  // came first.
  disputed: Set<Int>,
}

pub spec fn Inbox.describes(self, amendments: [Amendment]) -> Bool {
  (every number: Int { @first_copies.get(number) == first_copy(amendments, number) })
    and every number: Int { @disputed.has(number) == copies_differ(amendments, number) }
}

pub fn Inbox.of(amendments: [Amendment]) -> Inbox {
  claim result.describes(amendments)

  var first_copies = Map<Int, Int>(), disputed = Set<Int>()
  for at, amendment in amendments {
    invariant every number: Int {
      if first_copies.get(number) is some(first) {
        first < at and first_copy(amendments, number) == first
      } else {
        every i in 0..at { amendments[i].number != number }
      }
    }

    invariant every number: Int {
      disputed.has(number)
        == (first_copies.get(number) is some(first) and any i in 0..at {
          amendments[i].number == number and amendments[i] != amendments[first]
        })
    }

    if first_copies.get(amendment.number) is some(first) {
      if amendment != amendments[first] { disputed.add(amendment.number) }
    } else {
      first_copies[amendment.number] = at
    }
  }

  Inbox { first_copies, disputed }
}

pub fn Inbox.can_apply(self, number: Int) -> Bool {
  @first_copies.has(number) and not @disputed.has(number)
}

// Returns the last amendment up to `through` that can't be applied, or 0 if they all can.
pub fn Inbox.last_lost(self, through: Size) -> Size {
  claim result <= through and (result == 0 or not @can_apply(result))
  claim every number in result + 1..=through { @can_apply(number) }

  var number = through
  while number > 0 and @can_apply(number) { number -= 1 }
  number
}

// Returns the amendments up to `through` that never arrived, in order. They're given as runs, since
// one mistyped number can leave billions missing.
pub fn Inbox.gaps(self, through: Size) -> List<Gap> {
  require @first_copies.all((number, _) => 1 <= number <= through)
  claim are_separate_runs(result)
  claim every number: Int {
    is_in_a_gap(result, number) == (1 <= number <= through and not @first_copies.has(number))
  }

  ends = @first_copies.keys().sorted() + [through + 1]

  var gaps = List<Gap>(), expected = 1
  for at, number in ends {
    invariant expected == if at == 0 { 1 } else { ends[at - 1] + 1 }
    invariant are_separate_runs(gaps) and every gap in gaps { gap.last + 1 < expected }
    invariant every other: Int {
      is_in_a_gap(gaps, other) == (1 <= other < expected and not ends.has(other))
    }

    if number > expected { gaps.push(Gap { first: expected, last: number - 1 }) }
    expected = number + 1
  }

  gaps
}
