// A single count, such as the vegetarian dinners in one cabin, and what a message can do to it.

// What a message says about a count.
pub type Entry =
  | replace(u32)
  | add(u32)
  | subtract(u32)
  // A bare change on a leg that's marked NEW. The airline takes these to be the count's first
  // meals.
  | start(u32)

pub type Count =
  | known(Size)
  // A missing amendment may have altered it.
  | blocked
  // A change took away more meals than there were, so the airline's books differ from ours.
  | below_zero
  // It was started when it already had meals, which may be the same ones.
  | may_be_a_repeat

// Only a replacement makes a count known again, since a change needs something to start from.
pub fn Count.after(self, entry: Entry) -> Count {
  claim result.exact() == expected_after(@exact(), entry)

  match (self, entry) {
    (_, :replace(meals)) => :known(meals)
    (:known(had), :add(meals)) => :known(had + meals)
    (:known(had), :subtract(meals)) => if meals <= had { :known(had - meals) } else { :below_zero }
    (:known(had), :start(meals)) => if had == 0 { :known(meals) } else { :may_be_a_repeat }
    (:blocked | :below_zero | :may_be_a_repeat, _) => self
  }
}

// A Count as claims see it, with no upper limit.
pub spec type ExactCount = known(Int) | blocked | below_zero | may_be_a_repeat

pub spec fn Count.exact(self) -> ExactCount {
  match self {
    :known(meals) => :known(meals)
    :blocked => :blocked
    :below_zero => :below_zero
    :may_be_a_repeat => :may_be_a_repeat
  }
}

// What a count should be after a message. The entry is none if the message doesn't mention it.
pub spec fn expected_after(before: ExactCount, entry: Entry?) -> ExactCount {
  if entry is some(:replace(meals)) { return :known(meals) }
  :known(had) = before else return before
  if entry is some(:start(_)) and had > 0 { return :may_be_a_repeat }
  now = match entry {
    some(:add(meals) | :start(meals)) => had + Int(meals)
    some(:subtract(meals)) => had - Int(meals)
    else => had
  }

  if now < 0 { :below_zero } else { :known(now) }
}
