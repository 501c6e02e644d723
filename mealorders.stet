// Reads an airline's meal order with its amendments, and confirms the trays for each cabin.
import ./src/cancellations { CancelStatus, expected_status }
import ./src/confirmations { Confirmation, a_cancelled_cabin_has_no_trays }
import ./src/inbox { Amendment }
import ./src/legs { is_ordered }
import ./src/profile { Profile }
import ./src/reader { Heading }
import ./src/refusals { Problem, Refusal }
import ./src/sheets { Sheet }
import ./src/trays { Hold }
import ./src/writer

// Confirms an order. The amendments may be in any order, and may be repeated.
//
// Nothing in the messages can show that the last amendment was lost. So if you know that a number
// was sent, as you do when its message was refused, pass the highest as `sent_through`. A refused
// amendment only counts as missing if you leave out its readable copies too.
export fn confirm(
  profile: Profile,
  order: Str,
  amendments: [Text],
  sent_through: u32 = 0,
) -> Confirmation fails Refusal {
  claim if succeeds {
    every line in result.cabins {
      if line.outcome is :confirmed(trays) { trays.adds_up() }
    }
  }

  // No tray is confirmed on a leg unless the order lists it or an undisputed amendment marks it
  // NEW.
  claim if succeeds and reader.read_order(profile, order) returns original {
    if read_amendments(profile, original.reference, amendments) returns received {
      every line in result.cabins {
        line.outcome is :held(_)
          or line.outcome.is_confirmed_at_zero()
          or is_ordered(original.instructions, received, line.slot.leg)
      }
    }
  }

  // A leg that's shown as cancelled has no trays.
  claim if succeeds {
    every cancellation in result.cancellations {
      every line in result.cabins {
        if cancellation.status is :cancelled and line.slot.leg == cancellation.leg {
          line.outcome.is_confirmed_at_zero()
        }
      }
    }
  }

  // The kitchen is never sent a confirmation with nothing on it.
  claim if succeeds { result.cabins.size > 0 }

  // An order is confirmed from all of its messages, and is refused only if one of them is.
  claim if reader.read_order(profile, order) returns original {
    if read_amendments(profile, original.reference, amendments) returns received {
      succeeds and result.is_right(profile.special_rule, original, received, sent_through)
    }
  }

  claim if succeeds {
    reader.read_order(profile, order) returns original
      and read_amendments(profile, original.reference, amendments) succeeds
  }

  original = reader.read_order(profile, order)
  received = read_amendments(profile, original.reference, amendments)
  confirmation = Confirmation.of(profile, original, received, sent_through)
  prove every line in confirmation.cabins {
    if expected_status(original.instructions, received, confirmation.through, line.slot.leg)
        == CancelStatus.cancelled {
      line.outcome.is_confirmed_at_zero()
    }
  } by {
    a_cancelled_cabin_has_no_trays(
      line, profile.special_rule, original.instructions, received, confirmation.through,
    )
  }

  confirmation
}

fn read_amendments(profile: Profile, reference: Str, messages: [Text]) -> List<Amendment> {
  // No message is skipped.
  claim if succeeds {
    result.size == messages.size and every at, message in messages {
      reader.read_amendment(profile, reference, message) returns amendment
        and identical(result[at], amendment)
    }
  }

  // A refusal points to a message that really can't be read.
  claim if fails refusal {
    refusal.amendment_index is some(at)
      and 0 <= at < messages.size
      and reader.read_amendment(profile, reference, messages[at]) fails
  }

  var received = List<Amendment>()
  for index, message in messages {
    amendment = reader.read_amendment(profile, reference, message) catch refusal {
      fail Refusal { ..refusal, amendment_index: index }
    }

    received.push(amendment)
  }

  received
}

// Adds up each day's trays for the cooks. It takes what `confirm` does, and refuses the same
// messages.
export fn make_sheet(
  profile: Profile,
  order: Str,
  amendments: [Text],
  sent_through: u32 = 0,
) -> Sheet fails Refusal {
  claim if confirm(profile, order, amendments, sent_through) returns confirmation {
    succeeds and result.is_right(confirmation)
  }

  claim if succeeds { confirm(profile, order, amendments, sent_through) succeeds }

  // The cooks get no figure while anything is held as LEG NOT ORDERED.
  claim if succeeds and confirm(profile, order, amendments, sent_through) returns confirmation {
    if any line in result.lines { line.outcome is :confirmed(_) } {
      (every cabin in confirmation.cabins {
        cabin.outcome is not :held(Hold { reason: :leg_not_ordered, .. })
      })
        and every cancellation in confirmation.cancellations {
          cancellation.status is not :held_leg_not_ordered
        }
    }
  }

  Sheet.of(profile, confirm(profile, order, amendments, sent_through))
}

// Reads just a message's first line, so that a mailbox can file it with its order. A line that has
// no line end after it is refused, since it may have been cut short.
export fn read_heading(message: Str) -> Heading fails Refusal { reader.read_heading(message) }

// Writes a confirmation as a message, with a newline after each line.
export fn write_confirmation(confirmation: Confirmation) -> Text { writer.write(confirmation) }

// Writes a sheet in the same way.
export fn write_sheet(sheet: Sheet) -> Text { writer.write_sheet(sheet) }

// Says what's wrong with a refused message, in words for the kitchen's staff.
export fn explain(problem: Problem) -> Str { problem.explanation }
