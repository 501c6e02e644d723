package mealorders

// #include "lib/mealorders.h"
import "C"

import (
	"strings"
	"time"
	"unsafe"
)

// The functions here copy the library's results into Go's memory. They take C's structs by address,
// since an empty list's data needn't be a pointer that Go would accept on its stack.

// payload gives what a variant holds. cgo shows a union only as bytes.
func payload[T any](union *byte) *T { return (*T)(unsafe.Pointer(union)) }

func items[T any](data **T, size C.size_t) []T {
	if size == 0 {
		return nil
	}
	return unsafe.Slice(*data, size)
}

func goString(c *C.mealorders_Text) string {
	if c.size == 0 {
		return ""
	}
	return strings.Clone(unsafe.String((*byte)(unsafe.Pointer(c.data)), c.size))
}

func goConfirmation(c *C.mealorders_Confirmation, text *C.mealorders_Text, complete bool) *Confirmation {
	confirmation := &Confirmation{
		Reference:       goString(&c.reference),
		Through:         uint32(c.through),
		Complete:        complete,
		Text:            goString(text),
		SupersededBelow: uint32(c.superseded_below),
	}
	for _, gap := range items(&c.missing.data, c.missing.size) {
		confirmation.Missing = append(confirmation.Missing, Gap{uint32(gap.first), uint32(gap.last)})
	}
	for _, number := range items(&c.disputed.data, c.disputed.size) {
		confirmation.Disputed = append(confirmation.Disputed, uint32(number))
	}
	lines := items(&c.cabins.data, c.cabins.size)
	for i := range lines {
		confirmation.Cabins = append(confirmation.Cabins, goCabinLine(&lines[i]))
	}
	cancellations := items(&c.cancellations.data, c.cancellations.size)
	for i := range cancellations {
		confirmation.Cancellations = append(confirmation.Cancellations, goCancellation(&cancellations[i]))
	}
	return confirmation
}

var cancelStatuses = map[C.mealorders_CancelStatus]CancelStatus{
	C.mealorders_CancelStatus_cancelled:              Cancelled,
	C.mealorders_CancelStatus_held_missing_amendment: CancelHeldMissingAmendment,
	C.mealorders_CancelStatus_held_leg_not_ordered:   CancelHeldLegNotOrdered,
}

func goCancellation(c *C.mealorders_Cancellation) Cancellation {
	return Cancellation{Leg: goLeg(&c.leg), Status: cancelStatuses[c.status]}
}

func goCabinLine(c *C.mealorders_CabinLine) CabinLine {
	line := CabinLine{Leg: goLeg(&c.slot.leg), Service: goString(&c.slot.service), Cabin: goCabin(&c.slot.cabin)}
	if c.outcome.kind == C.mealorders_Outcome_confirmed {
		line.Trays = goTrays(payload[C.mealorders_Trays](&c.outcome.anon0[0]))
	} else {
		line.Hold = goHold(payload[C.mealorders_Hold](&c.outcome.anon0[0]))
	}
	return line
}

func goSheet(c *C.mealorders_Sheet, text *C.mealorders_Text) *Sheet {
	sheet := &Sheet{
		Reference: goString(&c.reference),
		Through:   uint32(c.through),
		Complete:  bool(c.is_complete),
		Text:      goString(text),
	}
	lines := items(&c.lines.data, c.lines.size)
	for i := range lines {
		sheet.Lines = append(sheet.Lines, goSheetLine(&lines[i]))
	}
	return sheet
}

func goSheetLine(c *C.mealorders_SheetLine) SheetLine {
	line := SheetLine{Date: goDate(&c.batch.date), Service: goString(&c.batch.service), Cabin: goCabin(&c.batch.cabin)}
	if c.outcome.kind == C.mealorders_BatchOutcome_confirmed {
		line.Trays = goTrays(payload[C.mealorders_Trays](&c.outcome.anon0[0]))
	} else {
		line.Held = reasons[*payload[C.mealorders_Reason](&c.outcome.anon0[0])]
	}
	return line
}

func goCabin(c *C.mealorders_Cabin) string {
	if c.kind == C.mealorders_Cabin_passengers {
		return goString(payload[C.mealorders_Text](&c.anon0[0]))
	}
	return Crew
}

func goDate(c *C.mealorders_Date) time.Time {
	return time.Date(int(c.year), time.Month(c.month), int(c.day), 0, 0, 0, 0, time.UTC)
}

func goLeg(c *C.mealorders_Leg) Leg {
	return Leg{
		Flight:      goString(&c.flight),
		Date:        goDate(&c.date),
		Origin:      goString(&c.origin),
		Destination: goString(&c.destination),
	}
}

func goTrays(c *C.mealorders_Trays) *Trays {
	trays := &Trays{Total: int64(c.total), Ordinary: int64(c.ordinary), Specials: map[string]int64{}}
	specials := items(&c.specials.data, c.specials.size)
	for i := range specials {
		trays.Specials[goString(&specials[i].code)] = int64(specials[i].trays)
	}
	return trays
}

var reasons = map[C.mealorders_Reason]Reason{
	C.mealorders_Reason_missing_amendment: MissingAmendment,
	C.mealorders_Reason_leg_not_ordered:   LegNotOrdered,
	C.mealorders_Reason_below_zero:        BelowZero,
	C.mealorders_Reason_may_be_a_repeat:   MayBeARepeat,
	C.mealorders_Reason_too_many_specials: TooManySpecials,
}

func goHold(c *C.mealorders_Hold) *Hold {
	hold := &Hold{
		Reason:               reasons[c.reason],
		Figure:               goCount(&c.figure),
		Specials:             map[string]Count{},
		MayHaveOtherSpecials: bool(c.may_have_other_specials),
	}
	specials := items(&c.specials.data, c.specials.size)
	for i := range specials {
		hold.Specials[goString(&specials[i].code)] = goCount(&specials[i].count)
	}
	return hold
}

func goCount(c *C.mealorders_Count) Count {
	if c.kind != C.mealorders_Count_known {
		return Count{}
	}
	return Count{Known: true, Meals: *payload[int64](&c.anon0[0])}
}
