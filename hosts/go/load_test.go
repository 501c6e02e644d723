package mealorders

import (
	"fmt"
	"math"
	"strings"
	"sync"
	"testing"
	"time"
)

func TestGoroutinesGetTheirOwnAnswers(t *testing.T) {
	var group sync.WaitGroup
	for caller := range 16 {
		group.Add(1)
		go func() {
			defer group.Done()
			for call := range 200 {
				total := int64(1000*caller + call + 4)
				got, err := Confirm(profile, order, []string{amendment(1, fmt.Sprint("DIN Y ", total))}, 0)
				if err != nil {
					t.Error(err)
					return
				}
				expectEqual(t, got.Cabins[0].Trays.Total, total)
			}
		}()
	}
	group.Wait()
}

func TestTheLargestNumbers(t *testing.T) {
	const largest = math.MaxUint32
	airline := profile
	airline.SpecialRule = SpecialsAdded
	got := mustConfirm(t, airline, order,
		amendment(largest-1, "DIN Y 4294967295 VGML 4294967295 ONLY"),
		amendment(largest, "DIN Y +4294967295"),
	)
	expectEqual(t, got.Missing, []Gap{{1, largest - 2}})
	expectEqual(t, got.Cabins[0].Trays, &Trays{3 * largest, 2 * largest, map[string]int64{"VGML": largest}})
}

// Work that grew with the legs times the amendments, or times the gaps, wouldn't finish here.
func TestAVeryLargeOrder(t *testing.T) {
	const legs = 100_000
	var text strings.Builder
	text.WriteString("ORDER A7\n")
	var all, everyOther []string
	for number := legs; number >= 1; number-- {
		leg := fmt.Sprintf("QX%d/08JAN27 LHR-JFK\n", number)
		text.WriteString(leg + "DIN Y 100 VGML 4\n")
		message := fmt.Sprintf("AMD A7 %d\n%sDIN Y +1\nEND", number, leg)
		all = append(all, message, message)
		if number%2 == 0 {
			everyOther = append(everyOther, message)
		}
	}
	text.WriteString("END")

	complete := mustConfirm(t, profile, text.String(), all...)
	expectEqual(t, strings.Count(complete.Text, "DIN Y TOTAL 101 ORDINARY 97 VGML 4\n"), legs)
	partial := mustConfirm(t, profile, text.String(), everyOther...)
	expectEqual(t, len(partial.Missing), legs/2)
	expectEqual(t, strings.Count(partial.Text, "DIN Y HELD"), legs)
}

// Nor would a search of the amendments for each leg's NEW.
func TestVeryManyAddedLegs(t *testing.T) {
	const legs = 100_000
	var amendments []string
	for number := 1; number <= legs; number++ {
		mark := []string{"", " NEW"}[number%2]
		amendments = append(amendments, fmt.Sprintf("AMD A7 %d\nQX%d/09JAN27 LHR-JFK%s\nDIN Y 7\nEND", number, number, mark))
	}

	got := mustConfirm(t, profile, order, amendments...)
	expectEqual(t, strings.Count(got.Text, "DIN Y TOTAL 7 ORDINARY 7\n"), legs/2)
	expectEqual(t, strings.Count(got.Text, "DIN Y HELD (LEG NOT ORDERED) TOTAL 7\n"), legs/2)
}

// Nor would a visit to every leg for each cancellation, each whole order or each copy of one.
func TestVeryManyRestatements(t *testing.T) {
	const legs = 100_000
	var text strings.Builder
	text.WriteString("ORDER A7\n")
	var cancels, wholeOrders, copies []string
	for number := 1; number <= legs; number++ {
		leg := fmt.Sprintf("QX%d/08JAN27 LHR-JFK", number)
		text.WriteString(leg + "\nDIN Y 200\n")
		cancels = append(cancels, fmt.Sprintf("AMD A7 %d\n%s CANCEL\nEND", number, leg))
		wholeOrders = append(wholeOrders, fmt.Sprintf("AMD A7 %d FULL\nQX1/08JAN27 LHR-JFK\nDIN Y 5\nEND", number))
		copies = append(copies, fmt.Sprintf("AMD A7 1 FULL\n%s\nDIN Y 5\nEND", leg))
	}
	text.WriteString("END")

	confirmInTime := func(amendments []string) *Confirmation {
		start := time.Now()
		got := mustConfirm(t, profile, text.String(), amendments...)
		if took := time.Since(start); took > 10*time.Second {
			t.Errorf("it took %v", took)
		}
		return got
	}

	got := confirmInTime(cancels)
	expectEqual(t, got.Complete, true)
	expectEqual(t, strings.Count(got.Text, " CANCELLED\nDIN Y TOTAL 0 ORDINARY 0\n"), legs)

	got = confirmInTime(wholeOrders)
	expectEqual(t, got.Complete, true)
	expectEqual(t, strings.Count(got.Text, "QX1/08JAN27 LHR-JFK\nDIN Y TOTAL 5 ORDINARY 5\n"), 1)
	expectEqual(t, strings.Count(got.Text, " CANCELLED\nDIN Y TOTAL 0 ORDINARY 0\n"), legs-1)

	got = confirmInTime(copies)
	expectEqual(t, strings.Count(got.Text, " CANCEL HELD (MISSING AMENDMENT)\n"), legs)
}
