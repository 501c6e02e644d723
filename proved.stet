// The laws behind "What's proved" in README.md, under its headings and in its order. Each relates
// several calls, or draws out what one result means for the kitchen. A sentence there that has no
// law here is claimed of the code itself, and each heading below says where.
//
// A law is stated of a spec function such as `expected`, or of any result that `is_right`, as those
// of `confirm` and `make_sheet` are proved to be. Its `require` and `claim` lines say all that it
// means, and the rest is its proof. The terms that only the laws use come last, and the steps that
// only their proofs use are in proofs/.
import ./src/book { entry_for, expected, is_mentioned }
import ./src/cancellations {
  CancelStatus, Cancellation, expected_status, is_last_to_cancel, is_named,
}
import ./src/confirmations { CabinLine, Confirmation, a_cancelled_cabin_has_no_trays }
import ./src/counts { ExactCount }
import ./src/inbox { Amendment, copies_differ, first_copy, is_in_a_gap, is_lost, nothing_is_lost }
import ./src/legs { is_ordered }
import ./src/reader { Order }
import ./src/sheets { Sheet, SheetLine }
import ./src/slots { Instructions, Leg, Slot, lists }
import ./src/tally { Instruction, Meal }
import ./src/trays {
  Outcome, Special, SpecialCount, SpecialRule, known_meals, zero_counts_are_confirmed,
}

part proofs/late_amendments, proofs/one_confirmation, proofs/same_amendments

// ---- Messages ----
// See also the claims of `confirm`, `read_order` and `read_amendment`, and `is_last`.

// All that matters is which amendments arrived, and not how often or in what order.
pub proof fn repeats_and_order_change_nothing(
  order: Instructions,
  a: [Amendment],
  b: [Amendment],
  through: Int,
  slot: Slot,
  meal: Meal,
) {
  require every amendment in a { b.has(amendment) }
  require every amendment in b { a.has(amendment) }
  claim expected(order, a, through, slot, meal) == expected(order, b, through, slot, meal)

  if through > 0 {
    repeats_and_order_change_nothing(order, a, b, through - 1, slot, meal)
    agreed_copies_carry_over(a, b, through)
    agreed_copies_carry_over(b, a, through)
    if first_copy(a, through) is some(in_a)
        and first_copy(b, through) is some(in_b)
        and not copies_differ(a, through) {
      equal_messages_have_equal_entries(a[in_a].instructions, b[in_b].instructions, slot, meal)
    }
  }
}

// That goes for which legs are ordered too.
pub proof fn repeats_and_order_change_no_leg(
  order: Instructions,
  a: [Amendment],
  b: [Amendment],
  leg: Leg,
) {
  require every amendment in a { b.has(amendment) }
  require every amendment in b { a.has(amendment) }
  claim is_ordered(order, a, leg) == is_ordered(order, b, leg)

  prove every amendment in a {
    copies_differ(a, amendment.number) == copies_differ(b, amendment.number)
  } by {
    agreed_copies_carry_over(a, b, amendment.number)
    agreed_copies_carry_over(b, a, amendment.number)
  }
}

// And for which legs are cancelled.
pub proof fn repeats_and_order_change_no_cancellation(
  order: Instructions,
  a: [Amendment],
  b: [Amendment],
  through: Int,
  leg: Leg,
) {
  require every amendment in a { b.has(amendment) }
  require every amendment in b { a.has(amendment) }
  claim expected_status(order, a, through, leg) == expected_status(order, b, through, leg)

  repeats_and_order_change_no_leg(order, a, b, leg)
  losses_carry_over(a, b, 0)
  last_cancels_carry_over(a, b, 0, leg)
  last_cancels_carry_over(b, a, 0, leg)
}

// ---- Trays ----
// See also the claims of `confirm`, and `expected` and `Outcome.is_consistent`.

// A bare number on a NEW leg is never added to meals that are already there. If there were any, the
// count is unknown until a later amendment restates it.
pub proof fn a_possible_repeat_is_never_added(
  order: Instructions,
  amendments: [Amendment],
  resent: Amendment,
  through: Int,
  slot: Slot,
  meal: Meal,
) {
  require amendments.has(resent) and resent.number <= through and not resent.restates(slot.leg)
  require entry_for(resent.instructions, slot, meal) is some(:start(_))
  require expected(order, amendments, Int(resent.number) - 1, slot, meal) is :known(had) and had > 0
  require every later in amendments {
    later.number <= resent.number or not restates(later, slot, meal)
  }

  claim expected(order, amendments, through, slot, meal) is not :known(_)

  if through > resent.number {
    a_possible_repeat_is_never_added(order, amendments, resent, through - 1, slot, meal)
  }
}

// Crew trays never count toward a passenger cabin, and no cabin's count toward another's. Two sets
// of messages that say the same about one cabin give it the same counts, whatever else they say.
pub proof fn other_cabins_change_nothing(
  order_a: Instructions,
  order_b: Instructions,
  a: [Amendment],
  b: [Amendment],
  through: Int,
  slot: Slot,
  meal: Meal,
) {
  require identical(order_a.get(slot), order_b.get(slot))
  require a.size == b.size and every at in 0..a.size {
    a[at].number == b[at].number
      and a[at].restates(slot.leg) == b[at].restates(slot.leg)
      and identical(a[at].instructions.get(slot), b[at].instructions.get(slot))
  }

  // Copies that differ about any cabin are disputed as a whole.
  require every number: Int { copies_differ(a, number) == copies_differ(b, number) }
  claim expected(order_a, a, through, slot, meal) == expected(order_b, b, through, slot, meal)

  if through > 0 {
    other_cabins_change_nothing(order_a, order_b, a, b, through - 1, slot, meal)
  }
}

// ---- What a confirmation lists ----
// See also `Confirmation.is_right`, `expected_status` and `Hold.first_reason`.

// Each leg that a message names is in the confirmation, even if it has no cabins.
pub proof fn every_named_leg_is_listed(
  confirmation: Confirmation,
  rule: SpecialRule,
  order: Order,
  received: [Amendment],
  sent_through: u32,
  leg: Leg,
) {
  require confirmation.is_right(rule, order, received, sent_through)
  claim is_named(order.instructions, received, leg)
    == ((any line in confirmation.cabins { line.slot.leg == leg })
      or any cancellation in confirmation.cancellations { cancellation.leg == leg })

  a_leg_is_cancelled_or_given_meals(received, leg)
  a_leg_with_meals_has_a_line(confirmation, rule, order, received, sent_through, leg)
}

// An amendment is awaited just when one is lost and isn't superseded.
pub proof fn only_a_loss_is_awaited(
  confirmation: Confirmation,
  rule: SpecialRule,
  order: Order,
  received: [Amendment],
  sent_through: u32,
) {
  require confirmation.is_right(rule, order, received, sent_through)
  claim confirmation.awaits_amendment()
    == not nothing_is_lost(received, confirmation.superseded_below, confirmation.through)

  prove every gap in confirmation.missing {
    is_lost(received, gap.last) and 1 <= gap.last <= confirmation.through
  } by {
    prove is_in_a_gap(confirmation.missing, gap.last)
  }
}

// An order is complete just when no amendment is lost, unless it's superseded, and no cabin or
// cancellation is held.
pub proof fn complete_means_nothing_is_lost_or_held(
  confirmation: Confirmation,
  rule: SpecialRule,
  order: Order,
  received: [Amendment],
  sent_through: u32,
) {
  require confirmation.is_right(rule, order, received, sent_through)
  claim confirmation.is_complete()
    == (nothing_is_lost(received, confirmation.superseded_below, confirmation.through)
      and (every line in confirmation.cabins { line.outcome is :confirmed(_) })
      and every cancellation in confirmation.cancellations { cancellation.status is :cancelled })

  only_a_loss_is_awaited(confirmation, rule, order, received, sent_through)
}

// ---- Lost amendments ----
// Each sentence has its laws here.

// A lost amendment blocks a count that no later replacement has restated.
pub proof fn a_loss_blocks(
  order: Instructions,
  amendments: [Amendment],
  lost: Int,
  through: Int,
  slot: Slot,
  meal: Meal,
) {
  require 1 <= lost <= through and is_lost(amendments, lost)
  require every later in amendments { later.number <= lost or not restates(later, slot, meal) }
  claim expected(order, amendments, through, slot, meal) is :blocked

  if through > lost {
    a_loss_blocks(order, amendments, lost, through - 1, slot, meal)
  }
}

// A replacement lifts the block, as long as nothing is lost from there on.
pub proof fn a_replacement_unblocks(
  order: Instructions,
  amendments: [Amendment],
  replacement: Amendment,
  through: Int,
  slot: Slot,
  meal: Meal,
) {
  require amendments.has(replacement)
    and replacement.number <= through
    and restates(replacement, slot, meal)
  require every number in Int(replacement.number)..through + 1 { not is_lost(amendments, number) }
  claim expected(order, amendments, through, slot, meal) is not :blocked

  if through > replacement.number {
    a_replacement_unblocks(order, amendments, replacement, through - 1, slot, meal)
  }
}

// A cabin is never confirmed while a lost amendment may have altered one of its counts.
pub proof fn a_loss_holds_the_cabin(
  line: CabinLine,
  rule: SpecialRule,
  order: Instructions,
  amendments: [Amendment],
  lost: Int,
  through: Int,
  meal: Meal,
) {
  require line.is_right(rule, order, amendments, through)
  require 1 <= lost <= through and is_lost(amendments, lost)
  require every later in amendments { later.number <= lost or not restates(later, line.slot, meal) }
  claim line.outcome is :held(hold)
    and hold.reason is :missing_amendment
    and hold.count(meal) is :blocked

  a_loss_blocks(order, amendments, lost, through, line.slot, meal)
}

// The kitchen is never sent to chase an amendment when it has them all, or all since a whole order.
pub proof fn only_a_loss_holds_for_a_missing_amendment(
  line: CabinLine,
  rule: SpecialRule,
  order: Instructions,
  amendments: [Amendment],
  from: Int,
  through: Int,
) {
  require gives_whole_order(amendments, from, through)
  require line.is_right(rule, order, amendments, through)
    and nothing_is_lost(amendments, from, through)
  claim if line.outcome is :held(hold) { hold.reason is not :missing_amendment }

  with_no_loss(order, amendments, from, through, line.slot, :figure)
  with_no_loss(order, amendments, from, through, line.slot, :other_special)
  if line.outcome is :held(hold) {
    prove every special in hold.specials { special.count is not :blocked } by {
      with_no_loss(order, amendments, from, through, line.slot, :special(special.code))
    }
  }
}

// Once an undisputed amendment has restated a leg in full or cancelled it, its counts are the same
// whatever the order and the earlier amendments said, and whichever of those arrived.
pub proof fn nothing_earlier_changes_a_restated_leg(
  order_a: Instructions,
  order_b: Instructions,
  a: [Amendment],
  b: [Amendment],
  restatement: Amendment,
  through: Int,
  slot: Slot,
  meal: Meal,
) {
  require a.has(restatement) and restatement.restates(slot.leg) and restatement.number <= through
  require agree_from(a, b, restatement.number)
  claim expected(order_a, a, through, slot, meal) == expected(order_b, b, through, slot, meal)

  if through > restatement.number {
    nothing_earlier_changes_a_restated_leg(
      order_a,
      order_b,
      a,
      b,
      restatement,
      through - 1,
      slot,
      meal,
    )
  }

  agreed_copies_carry_over(a, b, through)
  agreed_copies_carry_over(b, a, through)
  if first_copy(a, through) is some(in_a)
      and first_copy(b, through) is some(in_b)
      and not copies_differ(a, through) {
    equal_messages_have_equal_entries(a[in_a].instructions, b[in_b].instructions, slot, meal)
  }
}

// The kitchen is never given a number that the airline didn't send.
pub proof fn a_known_count_is_what_was_sent(
  order: Instructions,
  sent: [Amendment],
  received: [Amendment],
  through: Int,
  slot: Slot,
  meal: Meal,
) {
  require arrived_as_sent(sent, received)
  claim if expected(order, received, through, slot, meal) is :known(meals) {
    expected(order, sent, through, slot, meal) == :known(meals)
  }

  if through > 0 {
    a_known_count_is_what_was_sent(order, sent, received, through - 1, slot, meal)
  }
}

// Whatever a lost amendment turns out to say, a cabin that was confirmed without it is on a leg
// that the airline ordered, unless it has no trays, and has the meals that it asked for.
pub proof fn a_confirmed_cabin_is_what_was_sent(
  line: CabinLine,
  rule: SpecialRule,
  order: Instructions,
  sent: [Amendment],
  received: [Amendment],
  through: Int,
  meal: Meal,
) {
  require line.is_right(rule, order, received, through)
  require every amendment in received { amendment.number <= through }
  require arrived_as_sent(sent, received)
  claim if line.outcome is :confirmed(trays) {
    (is_ordered(order, sent, line.slot.leg) or line.outcome.is_confirmed_at_zero())
      and expected(order, sent, through, line.slot, meal) == :known(trays.meals(meal, rule))
  }

  a_known_count_is_what_was_sent(order, sent, received, through, line.slot, meal)
  a_cancelled_cabin_has_no_trays(line, rule, order, received, through)
}

// A kitchen that releases a complete order makes just what the airline asked for. That covers any
// cabin at all, so one that has no line was sent no meals.
pub proof fn a_complete_order_is_all_that_was_sent(
  confirmation: Confirmation,
  rule: SpecialRule,
  order: Order,
  sent: [Amendment],
  received: [Amendment],
  sent_through: u32,
  slot: Slot,
  meal: Meal,
) {
  require confirmation.is_right(rule, order, received, sent_through)
  require arrived_as_sent(sent, received)

  spec asked = expected(order.instructions, sent, confirmation.through, slot, meal)
  claim if confirmation.is_complete() {
    if confirmation.cabins.first_where(line => line.slot == slot) is some(line) {
      line.outcome is :confirmed(trays) and asked == :known(trays.meals(meal, rule))
    } else {
      asked == :known(0)
    }
  }

  complete_means_nothing_is_lost_or_held(confirmation, rule, order, received, sent_through)
  a_known_count_is_what_was_sent(
    order.instructions, sent, received, confirmation.through, slot, meal,
  )
  with_no_loss(
    order.instructions, received, confirmation.superseded_below, confirmation.through, slot, meal,
  )
}

// Whatever a missing amendment turns out to say, a leg that was cancelled without it stays so.
pub proof fn a_cancelled_leg_stays_so(
  before: Confirmation,
  after: Confirmation,
  rule: SpecialRule,
  order: Order,
  received: [Amendment],
  later: [Amendment],
  sent_through: u32,
  leg: Leg,
) {
  require before.is_right(rule, order, received, sent_through)
  require after.is_right(rule, order, later, sent_through)
  require fills_in_losses(received, later, before.through)

  spec cancelled = Cancellation { leg, status: :cancelled }
  claim if before.cancellations.has(cancelled) { after.cancellations.has(cancelled) }

  if before.cancellations.has(cancelled) {
    prove is_named(order.instructions, later, leg) by {
      a_named_leg_stays_so(order.instructions, received, later, leg)
    }

    a_cancellation_stands(order.instructions, received, later, before.through, leg)
  }
}

// Whatever a missing amendment turns out to say, an order that was complete stays so, with the same
// trays.
pub proof fn a_complete_order_stays_so(
  before: Confirmation,
  after: Confirmation,
  rule: SpecialRule,
  order: Order,
  received: [Amendment],
  later: [Amendment],
  sent_through: u32,
  slot: Slot,
  meal: Meal,
) {
  require before.is_right(rule, order, received, sent_through)
  require after.is_right(rule, order, later, sent_through)
  require fills_in_losses(received, later, before.through)
  require before.is_complete()
  claim after.is_complete() and count_in(after, slot, meal) == count_in(before, slot, meal)

  prove after.through == before.through

  complete_means_nothing_is_lost_or_held(before, rule, order, received, sent_through)

  // Every loss is below the last whole order, so nothing has changed from there on.
  prove agree_from(received, later, before.superseded_below)
  losses_carry_over(received, later, before.superseded_below)
  prove after.superseded_below >= before.superseded_below
  prove every line in after.cabins { line.outcome is :confirmed(_) } by {
    a_cabin_stays_confirmed(before, line, rule, order, received, later, sent_through)
  }

  prove every cancellation in after.cancellations { cancellation.status is :cancelled } by {
    a_leg_stays_settled(before, rule, order, received, later, sent_through, cancellation.leg)
  }

  a_count_stays(before, rule, order, received, later, sent_through, slot, meal)
  a_complete_order_has_each_count(after, rule, order, later, sent_through, slot, meal)
}

// ---- The sheet ----
// See also the claims of `make_sheet`, and `Sheet.is_right`.

// A leg that nobody ordered may stand for any flight on any date. So if the cooks are given a
// figure, each leg that a message names is ordered, or a whole order has withdrawn it.
pub proof fn a_figure_leaves_no_leg_in_doubt(
  line: SheetLine,
  confirmation: Confirmation,
  rule: SpecialRule,
  order: Order,
  received: [Amendment],
  sent_through: u32,
  leg: Leg,
) {
  require confirmation.is_right(rule, order, received, sent_through)
  require line.is_right(confirmation) and line.outcome is :confirmed(_)
  require is_named(order.instructions, received, leg)
  claim is_ordered(order.instructions, received, leg)
    or expected_status(order.instructions, received, confirmation.through, leg)
      == CancelStatus.cancelled

  only_a_loss_is_awaited(confirmation, rule, order, received, sent_through)
  every_named_leg_is_listed(confirmation, rule, order, received, sent_through, leg)
  if confirmation.cabins.first_where(cabin => cabin.slot.leg == leg) is some(cabin) {
    only_a_loss_holds_for_a_missing_amendment(
      cabin, rule, order.instructions, received, confirmation.superseded_below,
      confirmation.through,
    )
  }
}

// The cooks can cook straight from a figure, even on a partial sheet. It's the sum of what the
// airline really sent for the day's cabins, and no other leg of that day was sent any such meals,
// even one that only a lost amendment names.
pub proof fn a_figure_is_all_that_was_sent(
  line: SheetLine,
  confirmation: Confirmation,
  rule: SpecialRule,
  order: Order,
  sent: [Amendment],
  received: [Amendment],
  sent_through: u32,
  other: Slot,
  meal: Meal,
) {
  require confirmation.is_right(rule, order, received, sent_through)
  require line.is_right(confirmation) and line.outcome is :confirmed(_)
  require arrived_as_sent(sent, received)

  spec through = confirmation.through
  spec cabins = confirmation.cabins.filter(cabin => line.batch.covers(cabin.slot))
  claim line.outcome is :confirmed(trays)
    and trays.meals(meal, rule) == cabins.sum(
      cabin => meals_in(expected(order.instructions, sent, through, cabin.slot, meal))
    )

  claim if line.batch.covers(other) and not any cabin in cabins { cabin.slot == other } {
    expected(order.instructions, sent, through, other, meal) == :known(0)
  }

  prove every cabin in cabins {
    cabin.outcome is :confirmed(trays)
      and expected(order.instructions, sent, through, cabin.slot, meal)
        == :known(trays.meals(meal, rule))
  } by {
    a_confirmed_cabin_is_what_was_sent(
      cabin, rule, order.instructions, sent, received, through, meal,
    )
  }

  only_a_loss_is_awaited(confirmation, rule, order, received, sent_through)
  a_known_count_is_what_was_sent(order.instructions, sent, received, through, other, meal)
  with_no_loss(order.instructions, received, confirmation.superseded_below, through, other, meal)
}

// Cooks who have a complete sheet need nothing else. No line is held, and a cabin that no line
// covers was sent no meals.
pub proof fn a_complete_sheet_leaves_nothing_out(
  sheet: Sheet,
  confirmation: Confirmation,
  rule: SpecialRule,
  order: Order,
  sent: [Amendment],
  received: [Amendment],
  sent_through: u32,
  slot: Slot,
  meal: Meal,
) {
  require confirmation.is_right(rule, order, received, sent_through)
  require sheet.is_right(confirmation) and sheet.is_complete
  require arrived_as_sent(sent, received)
  claim every line in sheet.lines { line.outcome is :confirmed(_) }
  claim (any line in sheet.lines { line.batch.covers(slot) })
    or expected(order.instructions, sent, confirmation.through, slot, meal) == :known(0)

  a_complete_order_is_all_that_was_sent(
    confirmation, rule, order, sent, received, sent_through, slot, meal,
  )
}

// ---- Terms that the laws use ----

// `sent` is what the airline really sent, with one amendment to a number. Any of them may have been
// lost, but none was altered on its way, unless its number is disputed.
spec fn arrived_as_sent(sent: [Amendment], received: [Amendment]) -> Bool {
  sent.all_distinct(amendment => amendment.number) and every amendment in received {
    sent.has(amendment) or copies_differ(received, amendment.number)
  }
}

// `later` has all that was received, and any number of copies of the amendments that were lost.
// They may say anything.
spec fn fills_in_losses(received: [Amendment], later: [Amendment], through: Int) -> Bool {
  (every amendment in received { later.has(amendment) }) and every amendment in later {
    amendment.number <= through and (received.has(amendment) or is_lost(received, amendment.number))
  }
}

// The same amendments arrived, apart from any whose numbers are below `from`.
spec fn agree_from(a: [Amendment], b: [Amendment], from: Int) -> Bool {
  (every amendment in a { amendment.number < from or b.has(amendment) })
    and every amendment in b { amendment.number < from or a.has(amendment) }
}

// The number is 0, for the order itself, or that of a whole order up to `through`.
spec fn gives_whole_order(amendments: [Amendment], number: Int, through: Int) -> Bool {
  number == 0
    or (number <= through
      and any amendment in amendments { amendment.number == number and amendment.is_whole_order })
}

// The amendment gives this count afresh, by a replacement or by restating its leg.
spec fn restates(amendment: Amendment, slot: Slot, meal: Meal) -> Bool {
  amendment.restates(slot.leg) or entry_for(amendment.instructions, slot, meal) is some(:replace(_))
}

// What the kitchen makes of a meal. A cabin that has no line gets none.
spec fn count_in(confirmation: Confirmation, slot: Slot, meal: Meal) -> ExactCount {
  line = confirmation.cabins.first_where(line => line.slot == slot) else return :known(0)
  line.outcome.count(meal, confirmation.special_rule)
}

spec fn meals_in(count: ExactCount) -> Int {
  if count is :known(meals) { meals } else { 0 }
}
