// Adds up a confirmation's trays by the day, for the cooks.
import time
import ./confirmations { CabinLine, Confirmation, place_in_leg }
import ./profile { Profile }
import ./slots { Cabin, Slot }
import ./tally { Meal }
import ./trays { Hold, Reason, Special, SpecialRule, Trays, sorted_by_code }

// One cabin at one service, over all of a date's legs.
pub data Batch { date: time.Date, service: Text, cabin: Cabin }

// A held batch has no figures, since the cooks would take a part of the day's trays for all of
// them.
pub type BatchOutcome = confirmed(Trays) | held(Reason)

pub data SheetLine { batch: Batch, outcome: BatchOutcome }

pub data Sheet {
  // These three are the confirmation's.
  reference: Text,
  through: Size,
  is_complete: Bool,
  // By date, and then in the profile's order, with the crew last. A batch has no line if all of its
  // cabins are confirmed at 0.
  lines: List<SheetLine>,
}

pub spec fn Batch.covers(self, slot: Slot) -> Bool {
  slot.leg.date == @date and slot.service == @service and slot.cabin == @cabin
}

// The cabins' confirmed trays of one kind. The figure is the total under one rule, and the ordinary
// trays under the other.
pub spec fn confirmed_meals(cabins: [CabinLine], meal: Meal, rule: SpecialRule) -> Int {
  cabins.sum(line => if line.outcome is :confirmed(trays) { trays.meals(meal, rule) } else { 0 })
}

// Either every cabin is confirmed and each of their trays is counted once, or it gives the first
// reason that any of them is held for.
pub spec fn BatchOutcome.sums_up(self, cabins: [CabinLine]) -> Bool {
  match self {
    :confirmed(trays) => (every line in cabins { line.outcome is :confirmed(_) })
      and trays.adds_up()
      and trays.specials.all_distinct(special => special.code)
      and every meal: Meal, rule: SpecialRule {
        trays.meals(meal, rule) == confirmed_meals(cabins, meal, rule)
      }
    :held(reason) => (any line in cabins { line.outcome is :held(hold) and hold.reason == reason })
      and every line in cabins {
        if line.outcome is :held(hold) { Int(reason) <= Int(hold.reason) }
      }
  }
}

spec fn holds_a_leg_as_not_ordered(confirmation: Confirmation) -> Bool {
  (any line in confirmation.cabins {
    line.outcome is :held(hold) and hold.reason is :leg_not_ordered
  })
    or any cancellation in confirmation.cancellations {
      cancellation.status is :held_leg_not_ordered
    }
}

pub spec fn SheetLine.is_right(self, confirmation: Confirmation) -> Bool {
  cabins = confirmation.cabins.filter(line => @batch.covers(line.slot))
  (any line in cabins { not line.outcome.is_confirmed_at_zero() })
    and if confirmation.awaits_amendment() {
      @outcome is :held(:missing_amendment)
    } else if holds_a_leg_as_not_ordered(confirmation) {
      @outcome is :held(:leg_not_ordered)
    } else {
      @outcome.sums_up(cabins)
    }
}

// All that's proved of a sheet. proved.stet draws out what it means for the cooks.
pub spec fn Sheet.is_right(self, confirmation: Confirmation) -> Bool {
  @reference == confirmation.reference
    and @through == confirmation.through
    and @is_complete == confirmation.is_complete()
    and @lines.all_distinct(line => line.batch)
    and (every j in 0..@lines.size {
      every i in 0..j { @lines[i].batch.date <= @lines[j].batch.date }
    })
    and (every line in @lines { line.is_right(confirmation) })
    and every cabin in confirmation.cabins {
      cabin.outcome.is_confirmed_at_zero() or any line in @lines { line.batch.covers(cabin.slot) }
    }
}

spec fn all_add_up(cabins: [CabinLine]) -> Bool {
  every line in cabins {
    if line.outcome is :confirmed(trays) {
      trays.adds_up() and trays.specials.all_distinct(special => special.code)
    }
  }
}

pub fn Sheet.of(profile: Profile, confirmation: Confirmation) -> Sheet {
  proved require all_add_up(confirmation.cabins)
  claim result.is_right(confirmation)

  doubt = reason_to_hold_every_line(confirmation)
  var batches = confirmation.cabins.group_by(line => batch_of(line.slot))
  prove every batch, cabins in batches {
    identical(cabins, confirmation.cabins.filter(line => batch.covers(line.slot)))
  } by {
    filter_same(
      confirmation.cabins,
      line => batch_of(line.slot) == batch,
      line => batch.covers(line.slot),
    )
  }

  batches.retain((_, cabins) => cabins.any(line => needs_a_line(line)))
  lines = batches.map((batch, cabins) => SheetLine {
    batch,
    outcome: if doubt is some(reason) { :held(reason) } else { add_up(cabins) },
  })

  prove every cabin in confirmation.cabins {
    cabin.outcome.is_confirmed_at_zero() or any line in lines { line.batch.covers(cabin.slot) }
  } by {
    prove cabin.outcome.is_confirmed_at_zero() or batches.has(batch_of(cabin.slot))
  }

  Sheet {
    reference: confirmation.reference,
    through: confirmation.through,
    is_complete: confirmation.is_complete(),
    lines: lines.sorted_by(line => {
      (line.batch.date, place_in_leg(profile, line.batch.service, line.batch.cabin))
    }),
  }
}

// A lost amendment may have added a leg on any date, and a leg that wasn't ordered may be a slip
// for any other. So either holds a batch even if each of its own cabins is confirmed.
fn reason_to_hold_every_line(confirmation: Confirmation) -> Reason? {
  if confirmation.awaits_amendment() { return :missing_amendment }
  has_stray_leg = confirmation.cabins.any(
    line => line.outcome is :held(Hold { reason: :leg_not_ordered, .. })
  ) or confirmation.cancellations.any(cancellation => cancellation.status is :held_leg_not_ordered)
  if has_stray_leg { :leg_not_ordered } else { none }
}

fn needs_a_line(line: CabinLine) -> Bool {
  match line.outcome {
    :confirmed(trays) => trays.total > 0
    :held(_) => true
  }
}

fn batch_of(slot: Slot) -> Batch {
  Batch { date: slot.leg.date, service: slot.service, cabin: slot.cabin }
}

fn add_up(cabins: [CabinLine]) -> BatchOutcome {
  proved require all_add_up(cabins)
  claim result.sums_up(cabins)

  var total = 0, ordinary = 0, by_code = Map<Text, Size>(), reasons = List<Reason>()
  for at, line in cabins {
    invariant total == confirmed_meals(cabins[..at], :figure, :included)
    invariant ordinary == confirmed_meals(cabins[..at], :figure, :added)
    invariant ordinary >= 0 and ordinary + by_code.values().sum() == total
    invariant every code: Text, rule: SpecialRule {
      (by_code.get(code) else 0) == confirmed_meals(cabins[..at], :special(code), rule)
    }

    invariant every reason: Reason {
      reasons.has(reason)
        == any done in cabins[..at] { done.outcome is :held(hold) and hold.reason == reason }
    }

    match line.outcome {
      :held(hold) => reasons.push(hold.reason)
      :confirmed(trays) => {
        total += trays.total
        ordinary += trays.ordinary
        add_specials(edit by_code, trays.specials)
      }
    }
  }

  if reasons.min_by(reason => Int(reason)) is some(first) { return :held(first) }
  specials = by_code.map((code, trays) => Special { code, trays })
  :confirmed(Trays { total, ordinary, specials: sorted_by_code(specials, special => special.code) })
}

fn add_specials(edit by_code: Map<Text, Size>, specials: [Special]) {
  proved require specials.all_distinct(special => special.code)
  claim by_code.values().sum()
    == (old by_code).values().sum() + specials.sum(special => special.trays)
  claim every code: Text {
    (by_code.get(code) else 0)
      == ((old by_code).get(code) else 0)
        + (specials.first_where(special => special.code == code)?.trays else 0)
  }

  for special in specials { by_code.get_or_insert(special.code, 0) += special.trays }
}
