// Steps for the laws in proved.stet, about what stays the same when a lost amendment arrives.
part of proved

proof fn a_named_leg_stays_so(order: Instructions, a: [Amendment], b: [Amendment], leg: Leg) {
  require every amendment in a { b.has(amendment) }
  claim if is_named(order, a, leg) { is_named(order, b, leg) }
}

proof fn an_ordered_leg_stays_so(
  order: Instructions,
  received: [Amendment],
  later: [Amendment],
  through: Int,
  leg: Leg,
) {
  require fills_in_losses(received, later, through)
  claim if is_ordered(order, received, leg) { is_ordered(order, later, leg) }

  prove every amendment in received {
    copies_differ(received, amendment.number) or not copies_differ(later, amendment.number)
  } by {
    if not copies_differ(received, amendment.number) {
      agreed_copies_carry_over(received, later, amendment.number)
    }
  }
}

proof fn a_cancellation_stands(
  order: Instructions,
  received: [Amendment],
  later: [Amendment],
  through: Int,
  leg: Leg,
) {
  require fills_in_losses(received, later, through)
  claim if expected_status(order, received, through, leg) == CancelStatus.cancelled {
    expected_status(order, later, through, leg) == CancelStatus.cancelled
  }

  if expected_status(order, received, through, leg) == CancelStatus.cancelled
      and received.first_where(amendment => is_last_to_cancel(amendment, received, leg))
        is some(last) {
    prove nothing_is_lost(received, last.number, through)
    losses_carry_over(received, later, last.number)
    last_cancels_carry_over(received, later, last.number, leg)
    last_cancels_carry_over(later, received, last.number, leg)
    an_ordered_leg_stays_so(order, received, later, through, leg)
  }
}

proof fn a_count_stays(
  before: Confirmation,
  rule: SpecialRule,
  order: Order,
  received: [Amendment],
  later: [Amendment],
  sent_through: u32,
  slot: Slot,
  meal: Meal,
) {
  require before.is_right(rule, order, received, sent_through) and before.is_complete()
  require agree_from(received, later, before.superseded_below)
  claim count_in(before, slot, meal)
    == expected(order.instructions, later, before.through, slot, meal)

  a_complete_order_has_each_count(before, rule, order, received, sent_through, slot, meal)
  if received.first_where(
    amendment => amendment.is_whole_order and amendment.number == before.superseded_below
  ) is some(whole) {
    nothing_earlier_changes_a_restated_leg(
      order.instructions, order.instructions, received, later, whole, before.through, slot, meal,
    )
  } else {
    repeats_and_order_change_nothing(
      order.instructions, received, later, before.through, slot, meal,
    )
  }
}

// Even a leg that only a late amendment names is ordered or cancelled, with no hold.
proof fn a_leg_stays_settled(
  before: Confirmation,
  rule: SpecialRule,
  order: Order,
  received: [Amendment],
  later: [Amendment],
  sent_through: u32,
  leg: Leg,
) {
  require before.is_right(rule, order, received, sent_through) and before.is_complete()
  require fills_in_losses(received, later, before.through)
    and agree_from(received, later, before.superseded_below)
  require is_named(order.instructions, later, leg)

  spec status = expected_status(order.instructions, later, before.through, leg)
  claim status == CancelStatus.cancelled
    or (status is none and is_ordered(order.instructions, later, leg))

  spec from = before.superseded_below
  complete_means_nothing_is_lost_or_held(before, rule, order, received, sent_through)
  if any last in received { is_last_to_cancel(last, received, leg) } {
    prove expected_status(order.instructions, received, before.through, leg)
      == CancelStatus.cancelled

    a_cancellation_stands(order.instructions, received, later, before.through, leg)
  } else {
    prove every last in later {
      not is_last_to_cancel(last, later, leg) or last.number >= from
    }

    last_cancels_carry_over(later, received, from, leg)
    a_leg_is_cancelled_or_given_meals(received, leg)
    a_leg_with_meals_has_a_line(before, rule, order, received, sent_through, leg)
    prove any line in before.cabins { line.slot.leg == leg }
    an_ordered_leg_stays_so(order.instructions, received, later, before.through, leg)
  }
}

proof fn a_cabin_stays_confirmed(
  before: Confirmation,
  line: CabinLine,
  rule: SpecialRule,
  order: Order,
  received: [Amendment],
  later: [Amendment],
  sent_through: u32,
) {
  require before.is_right(rule, order, received, sent_through) and before.is_complete()
  require fills_in_losses(received, later, before.through)
    and agree_from(received, later, before.superseded_below)
  require line.is_right(rule, order.instructions, later, before.through)
  require is_mentioned(order.instructions, later, before.through, line.slot)
  claim line.outcome is :confirmed(_)

  a_leg_stays_settled(before, rule, order, received, later, sent_through, line.slot.leg)
  prove every meal: Meal {
    line.outcome.count(meal, rule) == count_in(before, line.slot, meal)
  } by {
    a_count_stays(before, rule, order, received, later, sent_through, line.slot, meal)
  }

  if before.cabins.first_where(earlier => earlier.slot == line.slot) is some(earlier) {
    the_same_counts_are_confirmed(earlier.outcome, line.outcome, rule)
  } else {
    zero_counts_are_confirmed(line.outcome, rule)
  }
}

proof fn the_same_counts_are_confirmed(a: Outcome, b: Outcome, rule: SpecialRule) {
  require a is :confirmed(_) and a.is_consistent(rule, is_leg_accepted: true)
  require b.is_consistent(rule, is_leg_accepted: true)
  require every meal: Meal { b.count(meal, rule) == a.count(meal, rule) }
  claim b is :confirmed(_)

  if a is :confirmed(trays) and b is :held(hold) {
    prove b.count(:figure, rule) == a.count(:figure, rule)
      and b.count(:other_special, rule) == :known(0)
    prove every special in hold.specials {
      special.count.exact() == :known(trays.meals(:special(special.code), rule))
    } by {
      prove b.count(:special(special.code), rule) == special.count.exact()
    }

    counts_fit_in_trays(hold.specials, trays.specials)
  }
}

proof fn counts_fit_in_trays(counts: [SpecialCount], specials: [Special]) {
  require counts.all_distinct(each => each.code)
  require every each in counts {
    known_meals(each.count) == 0 or any special in specials {
      special.code == each.code and special.trays == known_meals(each.count)
    }
  }

  claim counts.sum(each => known_meals(each.count)) <= specials.sum(special => special.trays)

  if counts.size > 0 {
    if specials.find_where(
      special => special.code == counts[0].code and special.trays == known_meals(counts[0].count)
    ) is some(at) {
      counts_fit_in_trays(counts.without(0), specials.without(at))
    } else {
      counts_fit_in_trays(counts.without(0), specials)
    }
  }
}
