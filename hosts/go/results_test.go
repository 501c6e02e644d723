package mealorders

import (
	"fmt"
	"math/rand"
	"sort"
	"strings"
	"testing"
)

// The kitchen reads a Confirmation's fields, which this package copies, and the library's own tests
// only vouch for its Text. So the one is written out here and compared with the other.
func TestTheFieldsSayWhatTheTextDoes(t *testing.T) {
	random := rand.New(rand.NewSource(1))
	airline := profile
	airline.Services = []string{"DIN", "BRK"}
	for range 3000 {
		var amendments []string
		for range random.Intn(8) {
			amendments = append(amendments, randomAmendment(random))
		}
		original := randomMessage(random, "ORDER B2", []string{""}, "")
		got := mustConfirm(t, airline, original, amendments...)
		if written := writeFields(got); written != got.Text {
			t.Fatalf("the fields say\n%sand the text says\n%s", written, got.Text)
		}
		sheet := mustMakeSheet(t, airline, original, amendments...)
		if written := writeSheetFields(sheet); written != sheet.Text {
			t.Fatalf("the fields say\n%sand the text says\n%s", written, sheet.Text)
		}
	}
}

func TestADisputeAloneLeavesAnOrderIncomplete(t *testing.T) {
	got := mustConfirm(t, profile, order, amendment(1, "DIN Y 1"), amendment(1, "DIN Y 2"), amendment(2, "DIN Y 9 ONLY"))
	expectEqual(t, got.Cabins[0].Trays, &Trays{9, 9, map[string]int64{}})
	expectEqual(t, got.Complete, false)
}

func randomAmendment(random *rand.Rand) string {
	heading := fmt.Sprint("AMD B2 ", 1+random.Intn(5))
	marks := []string{"", "", "", "", " FULL", " CANCEL"}
	if random.Intn(6) == 0 {
		return randomMessage(random, heading+" FULL", marks, "")
	}
	return randomMessage(random, heading, marks, "", "+", "-")
}

func randomMessage(random *rand.Rand, heading string, marks []string, signs ...string) string {
	text := heading + "\n"
	for _, leg := range []string{"QX417/08JAN27 LHR-JFK", "QX418A/29FEB28 JFK-MAN"} {
		mark, meals := marks[random.Intn(len(marks))], ""
		for _, cabin := range []string{"DIN Y", "DIN CREW", "BRK J"} {
			counts := ""
			for _, code := range []string{"", "VGML", "KSML"} {
				if random.Intn(3) == 0 {
					sign := signs[random.Intn(len(signs))]
					if mark == " FULL" {
						sign = ""
					}
					counts += fmt.Sprintf(" %s %s%d", code, sign, random.Intn(5))
				}
			}
			if random.Intn(3) == 0 {
				counts += " ONLY"
			}
			if counts != "" && mark != " CANCEL" {
				meals += cabin + counts + "\n"
			}
		}
		if meals != "" || mark == " CANCEL" {
			text += leg + mark + []string{"", "", "", " NEW"}[random.Intn(4)] + "\n" + meals
		}
	}
	if text == heading+"\n" {
		return randomMessage(random, heading, marks, signs...) // A message needs a leg.
	}
	return text + "END"
}

func writeHeading(title, reference string, through uint32, complete bool) string {
	text := title + " " + reference
	if through > 0 {
		text += fmt.Sprint(" THROUGH AMD ", through)
	}
	return text + map[bool]string{true: " COMPLETE\n", false: " PARTIAL\n"}[complete]
}

func writeSheetFields(s *Sheet) string {
	text := writeHeading("SHEET", s.Reference, s.Through, s.Complete)
	for i, line := range s.Lines {
		if i == 0 || line.Date != s.Lines[i-1].Date {
			text += strings.ToUpper(line.Date.Format("02Jan06")) + "\n"
		}
		text += line.Service + " " + line.Cabin + writeTrays(line.Trays)
		if line.Held != 0 {
			text += " HELD (" + reasonTexts[line.Held] + ")"
		}
		text += "\n"
	}
	return text + "END\n"
}

func writeFields(c *Confirmation) string {
	text := writeHeading("CONFIRM", c.Reference, c.Through, c.Complete)
	superseded := map[bool]string{true: " SUPERSEDED"}
	for _, gap := range c.Missing {
		text += fmt.Sprint("MISSING AMD ", gap.First)
		if gap.Last != gap.First {
			text += fmt.Sprint("-", gap.Last)
		}
		text += superseded[gap.First < c.SupersededBelow] + "\n"
	}
	for _, number := range c.Disputed {
		text += fmt.Sprint("DISPUTED AMD ", number, superseded[number < c.SupersededBelow], "\n")
	}
	waiting := c.Cancellations
	for i, line := range c.Cabins {
		if leg := line.Leg; i == 0 || leg != c.Cabins[i-1].Leg {
			var status CancelStatus
			// No two of the generated legs have the same date.
			for ; len(waiting) > 0 && !waiting[0].Leg.Date.After(leg.Date); waiting = waiting[1:] {
				if waiting[0].Leg == leg {
					status = waiting[0].Status
				} else {
					text += writeLeg(waiting[0].Leg, waiting[0].Status)
				}
			}
			text += writeLeg(leg, status)
		}
		text += line.Service + " " + line.Cabin + writeTrays(line.Trays) + writeHold(line.Hold) + "\n"
	}
	for _, cancellation := range waiting {
		text += writeLeg(cancellation.Leg, cancellation.Status)
	}
	return text + "END\n"
}

func writeLeg(leg Leg, status CancelStatus) string {
	ending := map[CancelStatus]string{Cancelled: " CANCELLED", CancelHeldMissingAmendment: " CANCEL HELD (MISSING AMENDMENT)", CancelHeldLegNotOrdered: " CANCEL HELD (LEG NOT ORDERED)"}[status]
	date := strings.ToUpper(leg.Date.Format("02Jan06"))
	return fmt.Sprintf("%s/%s %s-%s%s\n", leg.Flight, date, leg.Origin, leg.Destination, ending)
}

func writeTrays(trays *Trays) string {
	if trays == nil {
		return ""
	}
	specials := writeSpecials(trays.Specials, func(meals int64) string { return fmt.Sprint(meals) })
	return fmt.Sprintf(" TOTAL %d ORDINARY %d%s", trays.Total, trays.Ordinary, specials)
}

var reasonTexts = map[Reason]string{MissingAmendment: "MISSING AMENDMENT", LegNotOrdered: "LEG NOT ORDERED", BelowZero: "BELOW ZERO", MayBeARepeat: "MAY BE A REPEAT", TooManySpecials: "TOO MANY SPECIALS"}

func writeHold(hold *Hold) string {
	if hold == nil {
		return ""
	}
	text := fmt.Sprintf(" HELD (%s) TOTAL %s%s", reasonTexts[hold.Reason], writeCount(hold.Figure), writeSpecials(hold.Specials, writeCount))
	if hold.MayHaveOtherSpecials {
		text += " OTHERS ?"
	}
	return text
}

func writeSpecials[T any](specials map[string]T, write func(T) string) string {
	var parts []string
	for code, count := range specials {
		parts = append(parts, " "+code+" "+write(count))
	}
	sort.Strings(parts)
	return strings.Join(parts, "")
}

func writeCount(count Count) string {
	if !count.Known {
		return "?"
	}
	return fmt.Sprint(count.Meals)
}
