// Finds the legs whose latest word is a cancellation, and says whether each can be acted on.
import ./inbox { Amendment, Mark, is_lost }
import ./legs { is_ordered }
import ./slots { Instructions, Leg }

// If both reasons for a hold apply, the first is given.
pub type CancelStatus =
  | cancelled
  // A lost amendment may have given the leg meals again.
  | held_missing_amendment
  // The date may be a slip, and the real flight still catered.
  | held_leg_not_ordered

pub data Cancellation { leg: Leg, status: CancelStatus }

// The amendment cancels the leg, and none with a higher number names it or cancels it.
pub spec fn is_last_to_cancel(amendment: Amendment, amendments: [Amendment], leg: Leg) -> Bool {
  amendment.cancels(leg) and every other in amendments {
    other.number <= amendment.number or not (other.names(leg) or other.cancels(leg))
  }
}

// How a leg's line should end. This is the rule that the code is proved to follow.
pub spec fn expected_status(
  order: Instructions,
  amendments: [Amendment],
  through: Int,
  leg: Leg,
) -> CancelStatus? {
  last = try amendments.first_where(amendment => is_last_to_cancel(amendment, amendments, leg))
  if any number in Int(last.number)..through + 1 { is_lost(amendments, number) } {
    return :held_missing_amendment
  }

  if last.marks.get(leg) == Mark.cancel and not is_ordered(order, amendments, leg) {
    return :held_leg_not_ordered
  }

  :cancelled
}

// Returns them in order of their legs.
pub fn find_cancellations(
  amendments: [Amendment],
  last_lost: Size,
  ordered: Set<Leg>,
) -> List<Cancellation> {
  cancellations = last_cancels(amendments).map((leg, number) => Cancellation {
    leg,
    status: if number <= last_lost {
      :held_missing_amendment
    } else if not ordered.has(leg) {
      :held_leg_not_ordered
    } else {
      :cancelled
    },
  })

  cancellations.sorted_by(cancellation => cancellation.leg)
}

// The number of the last amendment that cancels each leg, unless a later one gives it meals.
fn last_cancels(amendments: [Amendment]) -> Map<Leg, Size> {
  var numbers = Map<Leg, Size>()
  for amendment in amendments {
    for leg, mark in amendment.marks {
      if mark is :cancel {
        numbers[leg] = max(numbers.get(leg) else 0, amendment.number)
      }
    }
  }

  for amendment in amendments {
    for slot, _ in amendment.instructions {
      if numbers.get(slot.leg) is some(number) and number < amendment.number {
        _ = numbers.swap_remove(slot.leg)
      }
    }
  }

  numbers
}
