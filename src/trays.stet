// Turns a cabin's counts into trays, or says why it can't.
import ./counts { Count, ExactCount }
import ./tally { Meal, Tally }

// How an airline's figure for a cabin relates to the cabin's special meals.
pub type SpecialRule =
  // The figure is the total, and the special meals are among them.
  | included
  // The figure is the ordinary meals, and the special meals are on top.
  | added

pub data Special { code: Text, trays: Size }

// The special meals are in order of their upper-case codes, and those with no trays are left out.
pub data Trays { total: Int, ordinary: Int, specials: List<Special> }

// If several reasons apply, the first of them is given.
pub type Reason =
  | missing_amendment
  | leg_not_ordered
  | below_zero
  | may_be_a_repeat
  | too_many_specials

pub data SpecialCount { code: Text, count: Count }

// A cabin that can't be confirmed, with the airline's counts as far as they're known.
pub data Hold {
  reason: Reason,
  figure: Count,
  specials: List<SpecialCount>,
  may_have_other_specials: Bool,
}

pub type Outcome = confirmed(Trays) | held(Hold)

pub spec fn Trays.adds_up(self) -> Bool {
  @ordinary >= 0 and @ordinary + @specials.sum(special => special.trays) == @total
}

pub spec fn Outcome.is_confirmed_at_zero(self) -> Bool {
  self is :confirmed(trays) and trays.total == 0 and trays.adds_up()
}

// The count that the airline would have written for these trays.
pub spec fn Trays.meals(self, meal: Meal, rule: SpecialRule) -> Int {
  match (meal, rule) {
    (:figure, :included) => @total
    (:figure, :added) => @ordinary
    (:special(code), _) => @specials.first_where(special => special.code == code)?.trays else 0
    (:other_special, _) => 0
  }
}

// The count that a reader of the hold would take from it, even for a meal that it doesn't list.
pub spec fn Hold.count(self, meal: Meal) -> Count {
  unlisted: Count = if @may_have_other_specials { :blocked } else { :known(0) }
  match meal {
    :figure => @figure
    :special(code) => @specials.first_where(special => special.code == code)?.count else unlisted
    :other_special => unlisted
  }
}

// The count that an outcome reports for a meal.
pub spec fn Outcome.count(self, meal: Meal, rule: SpecialRule) -> ExactCount {
  match self {
    :confirmed(trays) => :known(trays.meals(meal, rule))
    :held(hold) => hold.count(meal).exact()
  }
}

spec fn Hold.shows(self, count: Count) -> Bool {
  @figure == count or any special in @specials { special.count == count }
}

// The first reason that the hold's leg and counts bear out. It's none if they could be confirmed.
pub spec fn Hold.first_reason(self, rule: SpecialRule, is_leg_accepted: Bool) -> Reason? {
  if @may_have_other_specials or @shows(:blocked) { return :missing_amendment }
  if not is_leg_accepted { return :leg_not_ordered }
  if @shows(:below_zero) { return :below_zero }
  if @shows(:may_be_a_repeat) { return :may_be_a_repeat }
  special_meals = @specials.sum(special => known_meals(special.count))
  if rule is :included and known_meals(@figure) < special_meals { :too_many_specials } else { none }
}

pub spec fn known_meals(count: Count) -> Int {
  if count is :known(meals) { meals } else { 0 }
}

// No special meal is listed twice, confirmed trays add up and are on a leg that's accepted, and a
// hold has the right reason.
pub spec fn Outcome.is_consistent(self, rule: SpecialRule, is_leg_accepted: Bool) -> Bool {
  match self {
    :confirmed(trays) =>
      is_leg_accepted and trays.specials.all_distinct(special => special.code) and trays.adds_up()
    :held(hold) => hold.specials.all_distinct(special => special.code)
      and hold.first_reason(rule, is_leg_accepted) == hold.reason
  }
}

pub proof fn zero_counts_are_confirmed(outcome: Outcome, rule: SpecialRule) {
  require outcome.is_consistent(rule, is_leg_accepted: true)
  require every meal: Meal { outcome.count(meal, rule) == :known(0) }
  claim outcome.is_confirmed_at_zero()

  prove outcome.count(:figure, rule) == :known(0)
    and outcome.count(:other_special, rule) == :known(0)

  match outcome {
    :confirmed(trays) => {
      prove every special in trays.specials { special.trays == 0 } by {
        prove outcome.count(:special(special.code), rule) == :known(0)
      }
    }
    :held(held) => {
      prove every special in held.specials { special.count == :known(0) } by {
        prove outcome.count(:special(special.code), rule) == :known(0)
      }
    }
  }
}

// No special meal is wrong, left out or listed twice.
spec fn lists_specials(specials: [Special], tally: Tally) -> Bool {
  specials.all_distinct(special => special.code)
    and (every special in specials {
      tally.specials.get(special.code) == Count.known(special.trays)
    })
    and (every code, count in tally.specials {
      count == :known(0) or any special in specials { special.code == code }
    })
}

// It lists each of the tally's counts, even one that's 0, and no others.
spec fn Hold.matches(self, tally: Tally) -> Bool {
  @figure == tally.figure
    and @may_have_other_specials == tally.may_have_other_specials
    and @specials.all_distinct(special => special.code)
    and (every special in @specials { tally.specials.get(special.code) == special.count })
    and (every code, _ in tally.specials {
      any special in @specials { special.code == code }
    })
}

pub spec fn Outcome.follows_from(
  self,
  tally: Tally,
  rule: SpecialRule,
  is_leg_accepted: Bool,
) -> Bool {
  @is_consistent(rule, is_leg_accepted)
    and every meal: Meal { @count(meal, rule) == tally.count(meal).exact() }
}

// A leg is accepted if it's ordered or cancelled.
pub fn settle(tally: Tally, rule: SpecialRule, is_leg_accepted: Bool) -> Outcome {
  claim result.follows_from(tally, rule, is_leg_accepted)

  if tally.may_have_other_specials or has_count(tally, :blocked) {
    return hold(tally, :missing_amendment)
  }

  if not is_leg_accepted { return hold(tally, :leg_not_ordered) }
  if has_count(tally, :below_zero) { return hold(tally, :below_zero) }
  if has_count(tally, :may_be_a_repeat) { return hold(tally, :may_be_a_repeat) }

  // Each way for a count to be unknown has been ruled out above.
  :known(figure) = tally.figure else never
  specials = special_trays(tally)
  special_total = specials.sum(special => special.trays)
  match rule {
    :included if special_total > figure => hold(tally, :too_many_specials)
    :included => :confirmed(Trays { total: figure, ordinary: figure - special_total, specials })
    :added => :confirmed(Trays { total: figure + special_total, ordinary: figure, specials })
  }
}

fn has_count(tally: Tally, wanted: Count) -> Bool {
  claim result == (tally.figure == wanted or any _, count in tally.specials { count == wanted })

  tally.figure == wanted or tally.specials.any((_, count) => count == wanted)
}

spec fn special_meals(tally: Tally) -> Int {
  tally.specials.values().sum(count => known_meals(count))
}

fn special_trays(tally: Tally) -> List<Special> {
  proved require every _, count in tally.specials { count is :known(_) }
  claim lists_specials(result, tally)
  claim result.sum(special => special.trays) == special_meals(tally)

  var specials = List<Special>()
  for code, count in tally.specials {
    invariant specials.all_distinct(special => special.code)
    invariant every special in specials {
      not _rest.has(special.code) and tally.specials.get(special.code) == Count.known(special.trays)
    }

    if count is :known(trays) and trays > 0 { specials.push(Special { code, trays }) }
  }

  sorted_by_code(specials, special => special.code)
}

fn hold(tally: Tally, reason: Reason) -> Outcome {
  claim result is :held(held) and held.reason == reason and held.matches(tally)
  claim result is :held(held)
    and held.specials.sum(special => known_meals(special.count)) == special_meals(tally)

  specials = tally.specials.map((code, count) => SpecialCount { code, count })
  :held(Hold {
    reason,
    figure: tally.figure,
    specials: sorted_by_code(specials, special => special.code),
    may_have_other_specials: tally.may_have_other_specials,
  })
}

// Special meals go by their upper-case codes, so that the text is the same however a profile spells
// them. It's inline so that a caller's proof can see that sorting changes no sum.
pub inline fn sorted_by_code<T: Copy>(take specials: List<T>, code_of: fn(T) -> Str) -> List<T> {
  specials.sorted_by(special => code_of(special).upper_ascii())
}
