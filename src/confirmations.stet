// Confirms or holds each cabin of an order whose messages have been read.
import ./book { Book, expected, is_mentioned, replay }
import ./cancellations {
  CancelStatus, Cancellation, a_cancelled_count_is_zero, expected_status, find_cancellations,
  lists_cancellations,
}
import ./inbox { Amendment, Gap, Inbox, lists_disputed, lists_missing }
import ./legs { is_ordered, ordered_legs }
import ./profile { Profile, find_code }
import ./reader { Order }
import ./restatements { is_last_whole_order }
import ./slots { Cabin, Instructions, Leg, Slot }
import ./tally { Meal }
import ./trays { Outcome, SpecialRule, settle, zero_counts_are_confirmed }

pub data CabinLine { slot: Slot, outcome: Outcome }

pub data Confirmation {
  reference: Text,
  special_rule: SpecialRule,
  // The last amendment that's covered, or 0 if there are none.
  through: Size,
  missing: List<Gap>,
  // The amendments whose copies differ, in order.
  disputed: List<Int>,
  // The last undisputed amendment that gives the whole order, or 0. Any missing or disputed one
  // with a lower number is superseded.
  superseded_below: Size,
  // By date, flight and route, and then in the profile's order, with the crew last.
  cabins: List<CabinLine>,
  // The legs that are cancelled, or whose cancellation is held, in the same order. They include
  // every leg that has no cabins.
  cancellations: List<Cancellation>,
}

// The line gives every count as `expected` does, and is held only for a reason that they or its
// leg bear out.
pub spec fn CabinLine.is_right(
  self,
  rule: SpecialRule,
  order: Instructions,
  amendments: [Amendment],
  through: Int,
) -> Bool {
  is_accepted = is_ordered(order, amendments, @slot.leg)
    or expected_status(order, amendments, through, @slot.leg) == CancelStatus.cancelled
  @outcome.is_consistent(rule, is_accepted) and every meal: Meal {
    @outcome.count(meal, rule) == expected(order, amendments, through, @slot, meal)
  }
}

pub proof fn a_cancelled_cabin_has_no_trays(
  line: CabinLine,
  rule: SpecialRule,
  order: Instructions,
  amendments: [Amendment],
  through: Int,
) {
  require line.is_right(rule, order, amendments, through)
  require every amendment in amendments { amendment.number <= through }
  claim if expected_status(order, amendments, through, line.slot.leg) == CancelStatus.cancelled {
    line.outcome.is_confirmed_at_zero()
  }

  if expected_status(order, amendments, through, line.slot.leg) == CancelStatus.cancelled {
    prove every meal: Meal { line.outcome.count(meal, rule) == :known(0) } by {
      a_cancelled_count_is_zero(order, amendments, through, line.slot, meal)
    }

    zero_counts_are_confirmed(line.outcome, rule)
  }
}

// Legs go by date, and then alphabetically by flight and route.
spec fn is_earlier(a: Leg, b: Leg) -> Bool {
  if a.date != b.date { return a.date < b.date }
  if a.flight != b.flight { return a.flight < b.flight }
  if a.origin != b.origin { return a.origin < b.origin }
  a.destination < b.destination
}

// So the lines of one leg are all together.
spec fn is_in_order_of_legs(lines: [CabinLine]) -> Bool {
  every j in 0..lines.size {
    every i in 0..j {
      lines[i].slot.leg == lines[j].slot.leg or is_earlier(lines[i].slot.leg, lines[j].slot.leg)
    }
  }
}

// No amendment is ignored, and none is made up.
spec fn is_last(through: Int, amendments: [Amendment], sent_through: Int) -> Bool {
  through >= sent_through
    and (every amendment in amendments { amendment.number <= through })
    and (through == sent_through or any amendment in amendments { amendment.number == through })
}

// Each cabin that a message mentions has one line, and no other cabin has any.
spec fn lists_cabins(
  lines: [CabinLine],
  order: Instructions,
  amendments: [Amendment],
  through: Int,
) -> Bool {
  lines.all_distinct(line => line.slot) and every slot: Slot {
    is_mentioned(order, amendments, through, slot) == any line in lines { line.slot == slot }
  }
}

// All that's proved of a confirmation. proved.stet draws out what it means for the kitchen.
pub spec fn Confirmation.is_right(
  self,
  rule: SpecialRule,
  order: Order,
  amendments: [Amendment],
  sent_through: Int,
) -> Bool {
  @reference == order.reference
    and @special_rule == rule
    and is_last(@through, amendments, sent_through)
    and lists_missing(@missing, amendments, @through)
    and lists_disputed(@disputed, amendments)
    and is_last_whole_order(@superseded_below, amendments)
    and lists_cancellations(@cancellations, order.instructions, amendments, @through)
    and (every j in 0..@cancellations.size {
      every i in 0..j { is_earlier(@cancellations[i].leg, @cancellations[j].leg) }
    })
    and lists_cabins(@cabins, order.instructions, amendments, @through)
    and is_in_order_of_legs(@cabins)
    and every line in @cabins {
      line.is_right(rule, order.instructions, amendments, @through)
    }
}

pub fn Confirmation.of(
  profile: Profile,
  order: Order,
  amendments: [Amendment],
  sent_through: u32,
) -> Confirmation {
  claim result.is_right(profile.special_rule, order, amendments, sent_through)

  var through = sent_through
  for amendment in amendments { through = max(through, amendment.number) }
  inbox = Inbox.of(amendments)
  book = replay(order.instructions, amendments, inbox, through)
  ordered = ordered_legs(order.instructions, amendments, inbox)
  cancellations = find_cancellations(order.instructions, amendments, inbox, through, ordered)
  Confirmation {
    reference: order.reference,
    special_rule: profile.special_rule,
    through,
    missing: inbox.gaps(through),
    disputed: inbox.disputed.keys().sorted(),
    superseded_below: book.restatements.whole_order,
    cabins: settle_cabins(profile, book, accepted_legs(ordered, cancellations)),
    cancellations,
  }
}

// A cancelled leg has no trays, so its cabins can be confirmed even if it was never ordered.
fn accepted_legs(take ordered: Set<Leg>, cancellations: [Cancellation]) -> Set<Leg> {
  claim every leg: Leg {
    result.has(leg)
      == ((old ordered).has(leg) or cancellations.has(Cancellation { leg, status: :cancelled }))
  }

  for cancellation in cancellations {
    if cancellation.status is :cancelled { ordered.add(cancellation.leg) }
  }

  ordered
}

fn settle_cabins(profile: Profile, book: Book, accepted: Set<Leg>) -> List<CabinLine> {
  claim result.all_distinct(line => line.slot)
  claim every slot: Slot {
    book.tallies.has(slot) == any line in result { line.slot == slot }
  }

  claim every line in result {
    line.outcome.follows_from(
      book.tallies[line.slot],
      profile.special_rule,
      accepted.has(line.slot.leg),
    )
  }

  claim is_in_order_of_legs(result)

  lines = book.tallies.map((slot, tally) => CabinLine {
    slot,
    outcome: settle(tally, profile.special_rule, is_leg_accepted: accepted.has(slot.leg)),
  })

  lines.sorted_by(line => {
    leg = line.slot.leg
    (
      (leg.date, leg.flight[..], leg.origin[..], leg.destination[..]),
      place_in_leg(profile, line.slot.service, line.slot.cabin),
    )
  })
}

pub fn place_in_leg(profile: Profile, service: Str, cabin: Cabin) -> (Int, Int) {
  at = find_code(profile.services, service) else panic("the reader refuses other services")
  match cabin {
    :passengers(code) =>
      (at, find_code(profile.cabins, code) else panic("the reader refuses other cabins"))
    :crew => (at, profile.cabins.size)
  }
}

pub fn Confirmation.is_superseded(self, number: Int) -> Bool { number < @superseded_below }

// Whether an amendment is missing or disputed, and isn't superseded.
pub fn Confirmation.awaits_amendment(self) -> Bool {
  @missing.any(gap => not @is_superseded(gap.last))
    or @disputed.any(number => not @is_superseded(number))
}

// Whether the kitchen has the whole order. Until a lost amendment is superseded it doesn't, even if
// each cabin has been restated, since that amendment may have added a cabin or a leg. The laws
// about this are in proved.stet.
export fn Confirmation.is_complete(self) -> Bool {
  not @awaits_amendment()
    and @cabins.all(line => line.outcome is :confirmed(_))
    and @cancellations.all(cancellation => cancellation.status is :cancelled)
}
