// Steps for the laws in proved.stet, about which counts and legs a confirmation has.
part of proved

proof fn with_no_loss(
  order: Instructions,
  amendments: [Amendment],
  from: Int,
  through: Int,
  slot: Slot,
  meal: Meal,
) {
  require gives_whole_order(amendments, from, through)

  spec count = expected(order, amendments, through, slot, meal)
  claim if nothing_is_lost(amendments, from, through) {
    count is not :blocked and (count == :known(0) or is_mentioned(order, amendments, through, slot))
  }

  if through > from {
    with_no_loss(order, amendments, from, through - 1, slot, meal)
  }
}

proof fn a_complete_order_has_each_count(
  confirmation: Confirmation,
  rule: SpecialRule,
  order: Order,
  received: [Amendment],
  sent_through: u32,
  slot: Slot,
  meal: Meal,
) {
  require confirmation.is_right(rule, order, received, sent_through) and confirmation.is_complete()
  claim count_in(confirmation, slot, meal)
    == expected(order.instructions, received, confirmation.through, slot, meal)

  complete_means_nothing_is_lost_or_held(confirmation, rule, order, received, sent_through)
  with_no_loss(
    order.instructions, received, confirmation.superseded_below, confirmation.through, slot, meal,
  )
}

proof fn a_leg_with_meals_has_a_line(
  confirmation: Confirmation,
  rule: SpecialRule,
  order: Order,
  received: [Amendment],
  sent_through: u32,
  leg: Leg,
) {
  require confirmation.is_right(rule, order, received, sent_through)
  claim (lists(order.instructions, leg)
      or any amendment in received { lists(amendment.instructions, leg) })
    == any line in confirmation.cabins { line.slot.leg == leg }
}

// The last amendment to name a leg or cancel it does one or the other.
proof fn a_leg_is_cancelled_or_given_meals(amendments: [Amendment], leg: Leg) {
  claim every amendment in amendments {
    if amendment.names(leg) or amendment.cancels(leg) {
      any last in amendments {
        last.number >= amendment.number
          and (is_last_to_cancel(last, amendments, leg) or lists(last.instructions, leg))
      }
    }
  }

  spec last = amendments.max_by(amendment => if amendment.names(leg) or amendment.cancels(leg) {
    Int(amendment.number)
  } else {
    0
  })

  prove if last is some(found) and found.cancels(leg) { is_last_to_cancel(found, amendments, leg) }
}
