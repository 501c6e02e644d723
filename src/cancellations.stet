// Finds the legs whose latest word is a cancellation, and says whether each can be acted on.
import ./book { expected }
import ./inbox { Amendment, Inbox, is_highest, is_lost, nothing_is_lost }
import ./leg_numbers { LegNumbers }
import ./legs { is_ordered }
import ./slots { Instructions, Leg, Slot, legs_of, lists }
import ./tally { Meal }

// If both reasons for a hold apply, the first is given.
pub type CancelStatus =
  | cancelled
  // A lost amendment may have given the leg meals again.
  | held_missing_amendment
  // The date may be a slip, and the real flight still catered.
  | held_leg_not_ordered

pub data Cancellation { leg: Leg, status: CancelStatus }

// The amendment cancels the leg, and none with a higher number names it or cancels it.
pub spec fn is_last_to_cancel(amendment: Amendment, amendments: [Amendment], leg: Leg) -> Bool {
  amendment.cancels(leg) and every other in amendments {
    other.number <= amendment.number or not (other.names(leg) or other.cancels(leg))
  }
}

// How a leg's line should end. This is the rule that the code is proved to follow.
pub spec fn expected_status(
  order: Instructions,
  amendments: [Amendment],
  through: Int,
  leg: Leg,
) -> CancelStatus? {
  if not any last in amendments { is_last_to_cancel(last, amendments, leg) } { return none }
  if any last in amendments {
    is_last_to_cancel(last, amendments, leg)
      and not nothing_is_lost(amendments, last.number, through)
  } {
    return :held_missing_amendment
  }

  if not is_ordered(order, amendments, leg) and any last in amendments {
    is_last_to_cancel(last, amendments, leg) and last.says_cancel(leg)
  } {
    return :held_leg_not_ordered
  }

  :cancelled
}

pub spec fn is_named(order: Instructions, amendments: [Amendment], leg: Leg) -> Bool {
  lists(order, leg) or any amendment in amendments { amendment.names(leg) }
}

// Each leg that a message names is listed once if it should have an ending, and no other leg is.
pub spec fn lists_cancellations(
  cancellations: [Cancellation],
  order: Instructions,
  amendments: [Amendment],
  through: Int,
) -> Bool {
  cancellations.all_distinct(cancellation => cancellation.leg)
    and (every cancellation in cancellations {
      is_named(order, amendments, cancellation.leg)
        and expected_status(order, amendments, through, cancellation.leg) == cancellation.status
    })
    and every leg: Leg {
      if is_named(order, amendments, leg)
          and expected_status(order, amendments, through, leg) is not none {
        any cancellation in cancellations { cancellation.leg == leg }
      }
    }
}

// Returns them in order of their legs.
pub fn find_cancellations(
  order: Instructions,
  amendments: [Amendment],
  inbox: Inbox,
  through: Size,
  ordered: Set<Leg>,
) -> List<Cancellation> {
  proved require inbox.describes(amendments)
  proved require every amendment in amendments { amendment.number <= through }
  proved require every leg: Leg { ordered.has(leg) == is_ordered(order, amendments, leg) }
  claim lists_cancellations(result, order, amendments, through)
  claim every j in 0..result.size {
    every i in 0..j { result[i].leg <= result[j].leg }
  }

  // Most orders have none, and needn't pay for the search.
  if amendments.all(amendment => amendment.marks.is_empty() and not amendment.is_whole_order) {
    return []
  }

  last_lost = inbox.last_lost(through)
  to_say_cancel = last_to_say_cancel(amendments)
  full_heading = last_full_heading(amendments)
  to_name = last_to_name(order, amendments)
  var cancellations = List<Cancellation>()
  for leg, number in to_name.highest {
    invariant cancellations.all_distinct(cancellation => cancellation.leg)
    invariant every cancellation in cancellations {
      to_name.highest.has(cancellation.leg)
        and not _rest.has(cancellation.leg)
        and expected_status(order, amendments, through, cancellation.leg) == cancellation.status
    }

    invariant every done: Leg {
      if to_name.highest.has(done)
          and not _rest.has(done)
          and expected_status(order, amendments, through, done) is not none {
        any cancellation in cancellations { cancellation.leg == done }
      }
    }

    last = LastAmendments {
      to_name: number,
      to_say_cancel: to_say_cancel.of(leg),
      to_leave_out: full_heading.leaves_out(leg),
      to_be_lost: last_lost,
    }

    proof status_is_expected(order, amendments, through, leg, last, full_heading)
    status = status_of(last, ordered.has(leg)) else continue
    cancellations.push(Cancellation { leg, status })
  }

  cancellations.sorted_by(cancellation => cancellation.leg)
}

// The amendments that settle how one leg's line ends, by number. Each is 0 if there's none, and any
// copy counts, even a disputed one.
type LastAmendments { to_name: Size, to_say_cancel: Size, to_leave_out: Size, to_be_lost: Size }

fn status_of(last: LastAmendments, is_leg_ordered: Bool) -> CancelStatus? {
  number = max(last.to_say_cancel, last.to_leave_out)
  if number == 0 or number < last.to_name { return none }
  if number <= last.to_be_lost { return :held_missing_amendment }
  if number == last.to_say_cancel and not is_leg_ordered { return :held_leg_not_ordered }
  :cancelled
}

// It has every leg that a message names, and the order's number is 0.
fn last_to_name(order: Instructions, amendments: [Amendment]) -> LegNumbers {
  claim every leg: Leg { result.highest.has(leg) == is_named(order, amendments, leg) }
  claim every leg: Leg {
    is_highest(result.of(leg), amendments, amendment => amendment.names(leg))
  }

  var numbers = LegNumbers {}
  numbers.raise(legs_of(order).keys(), 0)
  for at, amendment in amendments {
    invariant every leg: Leg {
      numbers.highest.has(leg) == is_named(order, amendments[..at], leg)
    }

    numbers.raise(named_legs(amendment), amendment.number)
  }

  numbers
}

fn named_legs(amendment: Amendment) -> List<Leg> {
  claim every leg: Leg { result.has(leg) == amendment.names(leg) }

  legs_of(amendment.instructions).keys() + amendment.marks.keys()
}

fn last_to_say_cancel(amendments: [Amendment]) -> LegNumbers {
  claim every leg: Leg {
    is_highest(result.of(leg), amendments, amendment => amendment.says_cancel(leg))
  }

  var numbers = LegNumbers {}
  for amendment in amendments {
    numbers.raise(legs_that_say_cancel(amendment), amendment.number)
  }

  numbers
}

fn legs_that_say_cancel(amendment: Amendment) -> List<Leg> {
  claim every leg: Leg { result.has(leg) == amendment.says_cancel(leg) }

  amendment.marks.keys().filter(leg => amendment.marks[leg] is :cancel)
}

// The last amendment that has a copy with FULL on its heading, even if it's disputed, which
// Restatements.whole_order never is. Earlier ones don't matter, since that copy names or cancels
// every leg.
type FullHeading {
  // Or 0 if there's none.
  number: Size,
  // The legs that every such copy gives meals.
  kept: Set<Leg>,
}

// Returns the amendment's number if it cancels the leg, and otherwise 0.
fn FullHeading.leaves_out(self, leg: Leg) -> Size {
  if @kept.has(leg) { 0 } else { @number }
}

spec fn FullHeading.describes(self, amendments: [Amendment]) -> Bool {
  is_highest(@number, amendments, amendment => amendment.is_whole_order) and every leg: Leg {
    @number == 0
      or @kept.has(leg) == every amendment in amendments {
        not amendment.is_whole_order
          or amendment.number != @number
          or lists(amendment.instructions, leg)
      }
  }
}

fn last_full_heading(amendments: [Amendment]) -> FullHeading {
  claim result.describes(amendments)

  var number: Size = 0, kept = Set<Leg>()
  for amendment in amendments {
    if not amendment.is_whole_order or amendment.number < number { continue }
    legs = legs_of(amendment.instructions)
    kept = if amendment.number == number { legs.intersection(kept) } else { legs }
    number = amendment.number
  }

  FullHeading { number, kept }
}

proof fn status_is_expected(
  order: Instructions,
  amendments: [Amendment],
  through: Int,
  leg: Leg,
  last: LastAmendments,
  full_heading: FullHeading,
) {
  require every amendment in amendments { amendment.number <= through }
  require is_highest(last.to_name, amendments, amendment => amendment.names(leg))
  require is_highest(last.to_say_cancel, amendments, amendment => amendment.says_cancel(leg))
  require full_heading.describes(amendments) and last.to_leave_out == full_heading.leaves_out(leg)
  require last.to_be_lost <= through
    and (last.to_be_lost == 0 or is_lost(amendments, last.to_be_lost))
  require every number in last.to_be_lost + 1..through + 1 { not is_lost(amendments, number) }
  claim status_of(last, is_ordered(order, amendments, leg))
    == expected_status(order, amendments, through, leg)
}

// A cancellation that's in force leaves each of the leg's counts at 0.
pub proof fn a_cancelled_count_is_zero(
  order: Instructions,
  amendments: [Amendment],
  through: Int,
  slot: Slot,
  meal: Meal,
) {
  require every amendment in amendments { amendment.number <= through }
  require expected_status(order, amendments, through, slot.leg) == CancelStatus.cancelled
  claim expected(order, amendments, through, slot, meal) == :known(0)

  if amendments.first_where(amendment => is_last_to_cancel(amendment, amendments, slot.leg))
      is some(last) {
    stays_zero(order, amendments, last, through, slot, meal)
  }
}

proof fn stays_zero(
  order: Instructions,
  amendments: [Amendment],
  last: Amendment,
  through: Int,
  slot: Slot,
  meal: Meal,
) {
  require (any amendment in amendments { identical(amendment, last) })
    and is_last_to_cancel(last, amendments, slot.leg)
  require last.number <= through
  require nothing_is_lost(amendments, last.number, through)
  claim expected(order, amendments, through, slot, meal) == :known(0)

  prove not is_lost(amendments, through)

  if through > last.number { stays_zero(order, amendments, last, through - 1, slot, meal) }
}
