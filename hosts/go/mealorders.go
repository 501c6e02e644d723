// Package mealorders reads an airline's meal order with its amendments, and confirms the trays for
// each cabin. It keeps no state, and any number of goroutines may call it at once. One call runs on
// each core, and the others wait their turn.
package mealorders

import (
	"fmt"
	"time"
)

// SpecialRule says how an airline's figure for a cabin relates to the cabin's special meals.
type SpecialRule int

const (
	SpecialsIncluded SpecialRule = iota + 1 // The figure is the total.
	SpecialsAdded                           // The figure is the ordinary meals.
)

// AmendmentStyle says what a number with no sign means in an amendment.
type AmendmentStyle int

const (
	Changes AmendmentStyle = iota + 1
	Replacements
)

// Profile describes one airline's orders. SpecialRule and AmendmentStyle have no defaults, since a
// wrong guess would confirm the wrong number of trays.
//
// Codes may be in either case. Results spell each service, cabin and special meal as it's first listed
// here, apart from Crew and their Text, which are in upper case.
type Profile struct {
	Airline        string // What its flight numbers begin with.
	SpecialRule    SpecialRule
	AmendmentStyle AmendmentStyle
	Services       []string
	Cabins         []string // CREW needn't be listed.
	Specials       []string
}

// Heading is a message's first line.
type Heading struct {
	Reference string
	Amendment uint32 // 0 for an order.
}

// Confirmation is what the kitchen should make for one order.
type Confirmation struct {
	Reference string
	Through   uint32 // The last amendment that's covered, or 0.
	Complete  bool   // Any missing or disputed amendment is superseded, and no cabin or cancellation is held.
	Missing   []Gap
	Disputed  []uint32 // The amendments whose copies differ.
	Cabins    []CabinLine
	Text      string // The whole confirmation, as a message.

	// The last undisputed amendment with FULL on its heading, or 0. Any lower number in Missing or
	// Disputed is superseded. A Gap is either all below it or all above.
	SupersededBelow uint32

	// The legs that are cancelled, or whose cancellation is held, in the same order of legs as
	// Cabins. They include every leg that has no cabins.
	Cancellations []Cancellation
}

// Gap is a run of amendments that never arrived, with both ends included.
type Gap struct{ First, Last uint32 }

// Leg is one flight between two airports.
type Leg struct {
	Flight              string
	Date                time.Time // The date that the order gives, at midnight UTC.
	Origin, Destination string
}

// Cancellation is a leg that the airline has cancelled, and hasn't given meals since.
type Cancellation struct {
	Leg    Leg
	Status CancelStatus
}

// CancelStatus says whether the kitchen can act on a cancellation.
type CancelStatus int

const (
	Cancelled                  CancelStatus = iota + 1 // Any cabins on the leg are confirmed at 0.
	CancelHeldMissingAmendment                         // That amendment or a later one is missing or disputed.
	CancelHeldLegNotOrdered                            // The leg isn't ordered, so the real flight may still be catered.
)

// Crew is the Cabin of a line that's for the crew.
const Crew = "CREW"

// CabinLine is one cabin at one service. Exactly one of Trays and Hold is set.
type CabinLine struct {
	Leg     Leg
	Service string
	Cabin   string
	Trays   *Trays
	Hold    *Hold
}

// Trays is a confirmed cabin. Ordinary and Specials add up to Total.
type Trays struct {
	Total    int64
	Ordinary int64
	Specials map[string]int64
}

// Reason says why a cabin is held. If several apply, it's the first that's listed below.
type Reason int

// Callers may have stored these values, so never renumber them. They follow the order in which the
// reasons were added, and a new one takes the next number wherever it's listed.
const (
	MissingAmendment Reason = 1 // A missing or disputed amendment may have altered a count.
	LegNotOrdered    Reason = 4 // The leg isn't in the order, and no undisputed amendment marks it NEW.
	BelowZero        Reason = 2 // A change took away more meals than there were.
	MayBeARepeat     Reason = 5 // A bare number on a NEW leg would have added to a count that had meals.
	TooManySpecials  Reason = 3 // The special meals don't fit in the total that includes them.
)

// Hold is a cabin that can't be confirmed, with the airline's counts as far as they're known.
type Hold struct {
	Reason               Reason
	Figure               Count // The total or the ordinary meals, as the SpecialRule says.
	Specials             map[string]Count
	MayHaveOtherSpecials bool
}

// Count is a number of meals, which means nothing unless it's Known.
type Count struct {
	Known bool
	Meals int64
}

// Sheet is an order's trays, added up by the day for the cooks.
type Sheet struct {
	Reference string
	Through   uint32 // The last amendment that's covered, or 0.
	Complete  bool   // The confirmation is complete. It may be partial with no line held.
	Text      string // The whole sheet, as a message.

	// By date, and then in the profile's order, with the crew last. There's no line where every cabin
	// is confirmed at 0.
	Lines []SheetLine
}

// SheetLine is one cabin at one service, over all of a date's legs. Exactly one of Trays and Held is
// set. A line is held if any of its cabins is. Every line is held if a missing or disputed amendment
// isn't superseded, or if any cabin or cancellation is held because its leg isn't ordered.
type SheetLine struct {
	Date    time.Time // At midnight UTC.
	Service string
	Cabin   string
	Trays   *Trays
	Held    Reason // 0 unless it's held.
}

// MessageError says why a message was refused.
type MessageError struct {
	AmendmentIndex int    // The position in the amendments, or -1 for any other message.
	Line           int    // Counts from 1.
	Word           string // The word at fault, or "" if one is missing.
	Explanation    string
}

func (e *MessageError) Error() string {
	if e.Word == "" {
		return fmt.Sprintf("line %d: %s", e.Line, e.Explanation)
	}
	return fmt.Sprintf("line %d, at %q: %s", e.Line, e.Word, e.Explanation)
}
