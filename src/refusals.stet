// Why a message couldn't be read.

pub table Problem  | explanation: Str {
  no_heading       | "expected ORDER and a reference, or AMD, a reference and a number from 1"
  not_an_order     | "expected an order, and not an amendment"
  not_an_amendment | "expected an amendment, and not an order"
  other_order      | "the amendment is for another order"
  bad_leg          | "expected a leg such as QX417/08JAN27 LHR-JFK"
  other_airline    | "the flight isn't one of this airline's"
  no_leg           | "meals have to come after a leg"
  no_meals         | "a leg has to have meals below it"
  unknown_service  | "the profile has no such service"
  unknown_cabin    | "expected CREW or one of the profile's cabins"
  unknown_special  | "the profile has no such special meal"
  bad_count        | "expected a count such as 40, =40, +3 or -3, of at most 4294967295"
  change_in_order  | "an order has nothing to change yet"
  repeated_count   | "the message already gives this count"
  no_end           | "there's no END, so the message may have been cut short"
  after_end        | "nothing may follow END"
  cut_heading      | "the heading has no line end after it, so it may have been cut short"
  empty_message    | "a message needs at least one leg"
  mark_in_order    | "only an amendment can have FULL or CANCEL"
  change_in_full   | "FULL gives counts afresh, so there's nothing to change"
  full_and_cancel  | "a leg can't be both FULL and CANCEL"
  cancelled_meals  | "a leg that the message cancels can't have meals"
  bare_number      | "a cabin that has = or ONLY needs +, - or = before each number"
}

pub data Refusal {
  problem: Problem,
  // Counts from 1.
  line: Int,
  // The word at fault, in upper case. It's empty if a word is missing.
  word: Text,
  // The message's position in the list of amendments, from 0. It's none for any other message.
  amendment_index: Int? = none,
}

Refusal is Shown {
  fn text(self) -> Text { "line {@line}: {@problem.explanation}" }
}
