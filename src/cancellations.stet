// Finds the legs whose latest word is a cancellation, and says whether each can be acted on.
import ./inbox { Amendment, Mark, is_lost }
import ./legs { is_ordered }
import ./slots { Instructions, Leg, legs_of }

// If both reasons for a hold apply, the first is given.
pub type CancelStatus =
  | cancelled
  // A lost amendment may have given the leg meals again.
  | held_missing_amendment
  // The date may be a slip, and the real flight still catered.
  | held_leg_not_ordered

pub data Cancellation { leg: Leg, status: CancelStatus }

// The amendment cancels the leg, and none with a higher number names it or cancels it.
pub spec fn is_last_to_cancel(amendment: Amendment, amendments: [Amendment], leg: Leg) -> Bool {
  amendment.cancels(leg) and every other in amendments {
    other.number <= amendment.number or not (other.names(leg) or other.cancels(leg))
  }
}

// How a leg's line should end. This is the rule that the code is proved to follow.
pub spec fn expected_status(
  order: Instructions,
  amendments: [Amendment],
  through: Int,
  leg: Leg,
) -> CancelStatus? {
  last = try amendments.first_where(amendment => is_last_to_cancel(amendment, amendments, leg))
  if any number in Int(last.number)..through + 1 { is_lost(amendments, number) } {
    return :held_missing_amendment
  }

  if last.marks.get(leg) == Mark.cancel and not is_ordered(order, amendments, leg) {
    return :held_leg_not_ordered
  }

  :cancelled
}

// Returns them in order of their legs.
pub fn find_cancellations(
  order: Instructions,
  amendments: [Amendment],
  last_lost: Size,
  ordered: Set<Leg>,
) -> List<Cancellation> {
  // Most orders have none, and needn't pay for the search.
  if amendments.all(amendment => amendment.marks.is_empty() and not amendment.is_whole_order) {
    return []
  }

  said_cancel = last_to_say_cancel(amendments)
  whole = last_whole_order(amendments)
  cancellations = last_to_name(order, amendments).filter_map((leg, named) => {
    said = said_cancel.get(leg) else 0
    last = max(said, whole.leaves_out(leg))
    if last == 0 or last < named { return none }
    if last <= last_lost { return Cancellation { leg, status: :held_missing_amendment } }
    is_stray = said == last and not ordered.has(leg)
    Cancellation { leg, status: if is_stray { :held_leg_not_ordered } else { :cancelled } }
  })

  cancellations.sorted_by(cancellation => cancellation.leg)
}

// For each leg that a message names, the number of the last to do so. The order's is 0.
fn last_to_name(order: Instructions, amendments: [Amendment]) -> Map<Leg, Size> {
  var numbers = Map<Leg, Size>()
  for slot, _ in order { numbers[slot.leg] = 0 }
  for amendment in amendments {
    for slot, _ in amendment.instructions { raise(edit numbers, slot.leg, amendment.number) }
    for leg, _ in amendment.marks { raise(edit numbers, leg, amendment.number) }
  }

  numbers
}

fn last_to_say_cancel(amendments: [Amendment]) -> Map<Leg, Size> {
  var numbers = Map<Leg, Size>()
  for amendment in amendments {
    for leg, mark in amendment.marks {
      if mark is :cancel { raise(edit numbers, leg, amendment.number) }
    }
  }

  numbers
}

fn raise(edit numbers: Map<Leg, Size>, leg: Leg, number: Size) {
  numbers[leg] = max(numbers.get(leg) else 0, number)
}

// The last amendment that has a copy with FULL on its heading, even if it's disputed. Earlier ones
// don't matter, since that copy names or cancels every leg.
type WholeOrder {
  // Or 0 if there's none.
  number: Size,
  // The legs that every such copy gives meals.
  kept: Set<Leg>,
}

// Returns the amendment's number if it cancels the leg, and otherwise 0.
fn WholeOrder.leaves_out(self, leg: Leg) -> Size {
  if @kept.has(leg) { 0 } else { @number }
}

fn last_whole_order(amendments: [Amendment]) -> WholeOrder {
  var number: Size = 0, kept = Set<Leg>()
  for amendment in amendments {
    if not amendment.is_whole_order or amendment.number < number { continue }
    legs = legs_of(amendment.instructions)
    kept = if amendment.number == number { legs.intersection(kept) } else { legs }
    number = amendment.number
  }

  WholeOrder { number, kept }
}
