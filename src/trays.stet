// Turns a cabin's counts into trays, or says why it can't.
import ./counts { Count }
import ./tally { Meal, Tally }

// How an airline's figure for a cabin relates to the cabin's special meals.
pub type SpecialRule =
  // The figure is the total, and the special meals are among them.
  | included
  // The figure is the ordinary meals, and the special meals are on top.
  | added

pub data Special { code: Text, trays: Size }

// The special meals are in order of their codes, and those with no trays are left out.
pub data Trays { total: Int, ordinary: Int, specials: List<Special> }

// If several reasons apply, the first of them is given.
pub type Reason = missing_amendment | below_zero | too_many_specials

pub data SpecialCount { code: Text, count: Count }

// A cabin that can't be confirmed, with the airline's counts as far as they're known.
pub data Hold {
  reason: Reason,
  figure: Count,
  specials: List<SpecialCount>,
  may_have_other_specials: Bool,
}

pub type Outcome = confirmed(Trays) | held(Hold)

pub spec fn Trays.adds_up(self) -> Bool {
  @ordinary >= 0 and @ordinary + @specials.sum(special => special.trays) == @total
}

// The count that the airline would have written for these trays.
pub spec fn Trays.meals(self, meal: Meal, rule: SpecialRule) -> Int {
  match (meal, rule) {
    (:figure, :included) => @total
    (:figure, :added) => @ordinary
    (:special(code), _) => @specials.first_where(special => special.code == code)?.trays else 0
  }
}

// The trays are just what the tally counts.
spec fn Trays.matches(self, tally: Tally, rule: SpecialRule) -> Bool {
  every meal: Meal { tally.count(meal).exact() == :known(@meals(meal, rule)) }
}

// No special meal is wrong, left out or listed twice.
spec fn lists_specials(specials: [Special], tally: Tally) -> Bool {
  specials.all_distinct(special => special.code)
    and (every special in specials {
      tally.specials.get(special.code) == Count.known(special.trays)
    })
    and (every code, count in tally.specials {
      count == :known(0) or any special in specials { special.code == code }
    })
}

// Each count that it reports is the tally's.
spec fn Hold.matches(self, tally: Tally) -> Bool {
  @figure == tally.figure
    and @may_have_other_specials == tally.may_have_other_specials
    and every special in @specials { tally.specials.get(special.code) == special.count }
}

spec fn Reason.is_true(self, tally: Tally, rule: SpecialRule) -> Bool {
  match self {
    :missing_amendment => tally.may_have_other_specials or has_count(tally, :blocked)
    :below_zero => has_count(tally, :below_zero)
    :too_many_specials =>
      rule is :included and tally.figure is :known(figure) and figure < special_meals(tally)
  }
}

pub spec fn Outcome.follows_from(self, tally: Tally, rule: SpecialRule) -> Bool {
  match self {
    :confirmed(trays) => trays.adds_up() and trays.matches(tally, rule)
    :held(hold) => hold.matches(tally) and hold.reason.is_true(tally, rule)
  }
}

pub fn settle(tally: Tally, rule: SpecialRule) -> Outcome {
  claim result.follows_from(tally, rule)

  if tally.may_have_other_specials or has_count(tally, :blocked) {
    return hold(tally, :missing_amendment)
  }

  :known(figure) = tally.figure else return hold(tally, :below_zero)
  specials = special_trays(tally) else return hold(tally, :below_zero)
  special_total = specials.sum(special => special.trays)
  match rule {
    :included if special_total > figure => hold(tally, :too_many_specials)
    :included => :confirmed(Trays { total: figure, ordinary: figure - special_total, specials })
    :added => :confirmed(Trays { total: figure + special_total, ordinary: figure, specials })
  }
}

fn has_count(tally: Tally, wanted: Count) -> Bool {
  claim result == (tally.figure == wanted or any _, count in tally.specials { count == wanted })

  tally.figure == wanted or tally.specials.any((_, count) => count == wanted)
}

spec fn special_meals(tally: Tally) -> Int {
  tally.specials.values().sum(count => if count is :known(meals) { meals } else { 0 })
}

// Returns none unless every count is known.
fn special_trays(tally: Tally) -> List<Special>? {
  claim (result is none) == tally.specials.any((_, count) => count is not :known(_))
  claim if result is some(listed) { lists_specials(listed, tally) }
  claim if result is some(listed) { listed.sum(special => special.trays) == special_meals(tally) }

  var specials = List<Special>()
  for code, count in tally.specials {
    invariant specials.all_distinct(special => special.code)
    invariant every special in specials {
      not _rest.has(special.code) and tally.specials.get(special.code) == Count.known(special.trays)
    }

    :known(trays) = count else return none
    if trays > 0 { specials.push(Special { code, trays }) }
  }

  specials.sorted_by(special => special.code[..])
}

fn hold(tally: Tally, reason: Reason) -> Outcome {
  specials = tally.specials.map((code, count) => SpecialCount { code, count })
  :held(Hold {
    reason,
    figure: tally.figure,
    specials: specials.sorted_by(special => special.code[..]),
    may_have_other_specials: tally.may_have_other_specials,
  })
}
