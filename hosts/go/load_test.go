package mealorders

import (
	"fmt"
	"math"
	"strings"
	"sync"
	"testing"
	"time"
)

func TestGoroutinesGetTheirOwnAnswers(t *testing.T) {
	var group sync.WaitGroup
	for caller := range 16 {
		group.Add(1)
		go func() {
			defer group.Done()
			for call := range 200 {
				total := int64(1000*caller + call + 4)
				got, err := Confirm(profile, order, []string{amendment(1, fmt.Sprint("DIN Y ", total))}, 0)
				if err != nil {
					t.Error(err)
					return
				}
				expectEqual(t, got.Cabins[0].Trays.Total, total)
			}
		}()
	}
	group.Wait()
}

func TestTheLargestNumbers(t *testing.T) {
	const largest = math.MaxUint32
	airline := profile
	airline.SpecialRule = SpecialsAdded
	got := mustConfirm(t, airline, order,
		amendment(largest-1, "DIN Y 4294967295 VGML 4294967295 ONLY"),
		amendment(largest, "DIN Y +4294967295"),
	)
	expectEqual(t, got.Missing, []Gap{{1, largest - 2}})
	expectEqual(t, got.Cabins[0].Trays, &Trays{3 * largest, 2 * largest, map[string]int64{"VGML": largest}})
}

// Work that grew with the legs times the amendments, or times the gaps, wouldn't finish here.
func TestAVeryLargeOrder(t *testing.T) {
	const legs = 100_000
	var text strings.Builder
	text.WriteString("ORDER A7\n")
	var all, everyOther []string
	for number := legs; number >= 1; number-- {
		leg := fmt.Sprintf("QX%d/08JAN27 LHR-JFK\n", number)
		text.WriteString(leg + "DIN Y 100 VGML 4\n")
		message := fmt.Sprintf("AMD A7 %d\n%sDIN Y +1\nEND", number, leg)
		all = append(all, message, message)
		if number%2 == 0 {
			everyOther = append(everyOther, message)
		}
	}
	text.WriteString("END")

	complete := mustConfirm(t, profile, text.String(), all...)
	expectEqual(t, strings.Count(complete.Text, "DIN Y TOTAL 101 ORDINARY 97 VGML 4\n"), legs)
	partial := mustConfirm(t, profile, text.String(), everyOther...)
	expectEqual(t, len(partial.Missing), legs/2)
	expectEqual(t, strings.Count(partial.Text, "DIN Y HELD"), legs)
}

// Nor would a search of the amendments for each leg's NEW.
func TestVeryManyAddedLegs(t *testing.T) {
	const legs = 100_000
	var amendments []string
	for number := 1; number <= legs; number++ {
		mark := []string{"", " NEW"}[number%2]
		amendments = append(amendments, fmt.Sprintf("AMD A7 %d\nQX%d/09JAN27 LHR-JFK%s\nDIN Y 7\nEND", number, number, mark))
	}

	got := mustConfirm(t, profile, order, amendments...)
	expectEqual(t, strings.Count(got.Text, "DIN Y TOTAL 7 ORDINARY 7\n"), legs/2)
	expectEqual(t, strings.Count(got.Text, "DIN Y HELD (LEG NOT ORDERED) TOTAL 7\n"), legs/2)
}

// Nor would a visit to every leg for each cancellation, each whole order or each copy of one.
func TestVeryManyRestatements(t *testing.T) {
	const legs = 100_000
	var text strings.Builder
	text.WriteString("ORDER A7\n")
	var cancels, wholeOrders, copies []string
	for number := 1; number <= legs; number++ {
		leg := fmt.Sprintf("QX%d/08JAN27 LHR-JFK", number)
		text.WriteString(leg + "\nDIN Y 200\n")
		cancels = append(cancels, fmt.Sprintf("AMD A7 %d\n%s CANCEL\nEND", number, leg))
		wholeOrders = append(wholeOrders, fmt.Sprintf("AMD A7 %d FULL\nQX1/08JAN27 LHR-JFK\nDIN Y 5\nEND", number))
		copies = append(copies, fmt.Sprintf("AMD A7 1 FULL\n%s\nDIN Y 5\nEND", leg))
	}
	text.WriteString("END")

	confirmInTime := func(amendments []string) *Confirmation {
		start := time.Now()
		got := mustConfirm(t, profile, text.String(), amendments...)
		if took := time.Since(start); took > 10*time.Second {
			t.Errorf("it took %v", took)
		}
		return got
	}

	got := confirmInTime(cancels)
	expectEqual(t, got.Complete, true)
	expectEqual(t, strings.Count(got.Text, " CANCELLED\nDIN Y TOTAL 0 ORDINARY 0\n"), legs)

	got = confirmInTime(wholeOrders)
	expectEqual(t, got.Complete, true)
	expectEqual(t, strings.Count(got.Text, "QX1/08JAN27 LHR-JFK\nDIN Y TOTAL 5 ORDINARY 5\n"), 1)
	expectEqual(t, strings.Count(got.Text, " CANCELLED\nDIN Y TOTAL 0 ORDINARY 0\n"), legs-1)

	got = confirmInTime(copies)
	expectEqual(t, strings.Count(got.Text, " CANCEL HELD (MISSING AMENDMENT)\n"), legs)
}

// The day's totals don't fit in 32 bits.
func TestASheetOfVeryManyLegs(t *testing.T) {
	var text strings.Builder
	text.WriteString("ORDER B2\n")
	for number := 1; number <= 100_000; number++ {
		fmt.Fprintf(&text, "QX%d/08JAN27 LHR-JFK\nDIN Y 50000 VGML 1\n", number)
	}
	text.WriteString("END")

	start := time.Now()
	got := mustMakeSheet(t, profile, text.String())
	if took := time.Since(start); took > 10*time.Second {
		t.Errorf("it took %v", took)
	}
	expectEqual(t, got.Text, "SHEET B2 COMPLETE\n08JAN27\nDIN Y TOTAL 5000000000 ORDINARY 4999900000 VGML 100000\nEND\n")
	expectEqual(t, got.Lines[0].Trays, &Trays{5_000_000_000, 4_999_900_000, map[string]int64{"VGML": 100_000}})
}

// A search of the cabins for each line, or of the lines for each cabin, wouldn't finish here.
func TestASheetOfVeryManyLines(t *testing.T) {
	const days = 36_525 // Every date that a message can give.
	var text strings.Builder
	text.WriteString("ORDER B2\n")
	for day := days; day >= 1; day-- {
		date := time.Date(2000, time.January, day, 0, 0, 0, 0, time.UTC).Format("02Jan06")
		for flight := 1; flight <= 2; flight++ {
			fmt.Fprintf(&text, "QX%d/%s LHR-JFK\nDIN J 1\nDIN Y 1\nDIN CREW 1\n", flight, date)
		}
	}
	text.WriteString("END")

	got := mustMakeSheet(t, profile, text.String())
	expectEqual(t, strings.Count(got.Text, " TOTAL 2 ORDINARY 2\n"), 3*days)
	for i, line := range got.Lines {
		if want := time.Date(2000, time.January, 1+i/3, 0, 0, 0, 0, time.UTC); line.Date != want {
			t.Fatalf("line %d is for %v", i, line.Date)
		}
	}
}
