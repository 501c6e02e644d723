package mealorders

import (
	"errors"
	"fmt"
	"reflect"
	"testing"
	"time"
)

var profile = Profile{
	Airline:        "QX",
	SpecialRule:    SpecialsIncluded,
	AmendmentStyle: Replacements,
	Services:       []string{"DIN"},
	Cabins:         []string{"F", "J", "Y"},
	Specials:       []string{"VGML", "KSML"},
}

const order = "ORDER A7\nQX417/08JAN27 LHR-JFK\nDIN Y 100 VGML 4\nEND"

func amendment(number int, meals string) string {
	return fmt.Sprintf("AMD A7 %d\nQX417/08JAN27 LHR-JFK\n%s\nEND", number, meals)
}

func mustConfirm(t *testing.T, profile Profile, order string, amendments ...string) *Confirmation {
	t.Helper()
	confirmation, err := Confirm(profile, order, amendments, 0)
	if err != nil {
		t.Fatal(err)
	}
	return confirmation
}

func mustMakeSheet(t *testing.T, profile Profile, order string, amendments ...string) *Sheet {
	t.Helper()
	sheet, err := MakeSheet(profile, order, amendments, 0)
	if err != nil {
		t.Fatal(err)
	}
	return sheet
}

func expectEqual[T any](t *testing.T, got, want T) {
	t.Helper()
	if !reflect.DeepEqual(got, want) {
		t.Errorf("got %+v\nwant %+v", got, want)
	}
}

func TestEachConventionReachesTheLibrary(t *testing.T) {
	for _, test := range []struct {
		rule            SpecialRule
		style           AmendmentStyle
		total, ordinary int64
	}{
		{SpecialsIncluded, Replacements, 10, 6},
		{SpecialsIncluded, Changes, 110, 106},
		{SpecialsAdded, Replacements, 14, 10},
		{SpecialsAdded, Changes, 114, 110},
	} {
		airline := profile
		airline.SpecialRule, airline.AmendmentStyle = test.rule, test.style
		got := mustConfirm(t, airline, order, amendment(1, "DIN Y 10"), amendment(1, "DIN Y 10"))
		expectEqual(t, got.Complete, true)
		expectEqual(t, got.Cabins[0].Trays, &Trays{test.total, test.ordinary, map[string]int64{"VGML": 4}})
	}
}

func TestAProfileHasNoDefaultConventions(t *testing.T) {
	for _, airline := range []Profile{{SpecialRule: SpecialsAdded}, {AmendmentStyle: Changes}} {
		airline.Airline, airline.Services = profile.Airline, profile.Services
		airline.Cabins, airline.Specials = profile.Cabins, profile.Specials
		if _, err := Confirm(airline, order, nil, 0); err == nil {
			t.Errorf("%+v was accepted", airline)
		}
	}
}

func TestEveryPartOfAConfirmationComesBack(t *testing.T) {
	got := mustConfirm(t, profile, order,
		amendment(3, "DIN Y 1"),
		amendment(3, "DIN Y 2"),
		amendment(4, "DIN F 1 KSML 2 ONLY\nDIN J 5 ONLY\nDIN Y 90\nDIN CREW 9 ONLY"),
		amendment(5, "DIN J -6"),
	)
	leg := Leg{"QX417", time.Date(2027, time.January, 8, 0, 0, 0, 0, time.UTC), "LHR", "JFK"}
	expectEqual(t, got, &Confirmation{
		Reference: "A7",
		Through:   5,
		Missing:   []Gap{{1, 2}},
		Disputed:  []uint32{3},
		Cabins: []CabinLine{
			{leg, "DIN", "F", nil, &Hold{TooManySpecials, Count{true, 1}, map[string]Count{"KSML": {true, 2}}, false}},
			{leg, "DIN", "J", nil, &Hold{BelowZero, Count{}, map[string]Count{}, false}},
			{leg, "DIN", "Y", nil, &Hold{MissingAmendment, Count{true, 90}, map[string]Count{"VGML": {}}, true}},
			{leg, "DIN", Crew, &Trays{9, 9, map[string]int64{}}, nil},
		},
		Text: `CONFIRM A7 THROUGH AMD 5 PARTIAL
MISSING AMD 1-2
DISPUTED AMD 3
QX417/08JAN27 LHR-JFK
DIN F HELD (TOO MANY SPECIALS) TOTAL 1 KSML 2
DIN J HELD (BELOW ZERO) TOTAL ?
DIN Y HELD (MISSING AMENDMENT) TOTAL 90 VGML ? OTHERS ?
DIN CREW TOTAL 9 ORDINARY 9
END
`,
	})
}

func TestALegThatWasNotOrderedIsHeld(t *testing.T) {
	got := mustConfirm(t, profile, order, "AMD A7 1\nQX417/09JAN27 LHR-JFK\nDIN Y =190\nEND")
	expectEqual(t, got.Complete, false)
	expectEqual(t, got.Cabins[1].Hold, &Hold{LegNotOrdered, Count{true, 190}, map[string]Count{}, false})
}

func TestALegThatIsSentAgainWithNewIsHeld(t *testing.T) {
	airline := profile
	airline.AmendmentStyle = Changes
	again := "AMD A7 1\nQX417/08JAN27 LHR-JFK NEW\nDIN Y 100 VGML 4 KSML 2\nEND"
	expectEqual(t, mustConfirm(t, airline, order, again).Cabins[0].Hold,
		&Hold{MayBeARepeat, Count{}, map[string]Count{"KSML": {true, 2}, "VGML": {}}, false})
	expectEqual(t, mustMakeSheet(t, airline, order, again).Lines[0].Held, MayBeARepeat)
}

func TestCancellationsAndSupersededAmendmentsComeBack(t *testing.T) {
	got := mustConfirm(t, profile, order, "AMD A7 2 FULL\nQX417/09JAN27 LHR-JFK CANCEL\nEND")
	on := func(day int) Leg {
		return Leg{"QX417", time.Date(2027, time.January, day, 0, 0, 0, 0, time.UTC), "LHR", "JFK"}
	}
	expectEqual(t, got.Complete, false)
	expectEqual(t, got.Missing, []Gap{{1, 1}})
	expectEqual(t, got.SupersededBelow, 2)
	expectEqual(t, got.Cancellations, []Cancellation{{on(8), Cancelled}, {on(9), CancelHeldLegNotOrdered}})
	expectEqual(t, got.Cabins, []CabinLine{{on(8), "DIN", "Y", &Trays{0, 0, map[string]int64{}}, nil}})
}

func TestEveryPartOfASheetComesBack(t *testing.T) {
	got := mustMakeSheet(t, profile, order,
		amendment(1, "DIN J -1\nQX90/08JAN27 LHR-SIN NEW\nDIN Y 50 VGML 1 KSML 2\nQX90/09JAN27 LHR-SIN NEW\nDIN CREW 9"))
	on := func(day int) time.Time { return time.Date(2027, time.January, day, 0, 0, 0, 0, time.UTC) }
	expectEqual(t, got, &Sheet{
		Reference: "A7",
		Through:   1,
		Lines: []SheetLine{
			{on(8), "DIN", "J", nil, BelowZero},
			{on(8), "DIN", "Y", &Trays{150, 143, map[string]int64{"KSML": 2, "VGML": 5}}, 0},
			{on(9), "DIN", Crew, &Trays{9, 9, map[string]int64{}}, 0},
		},
		Text: `SHEET A7 THROUGH AMD 1 PARTIAL
08JAN27
DIN J HELD (BELOW ZERO)
DIN Y TOTAL 150 ORDINARY 143 KSML 2 VGML 5
09JAN27
DIN CREW TOTAL 9 ORDINARY 9
END
`,
	})
}

func TestASheetTakesWhatAConfirmationDoes(t *testing.T) {
	got, err := MakeSheet(profile, order, nil, 2)
	if err != nil {
		t.Fatal(err)
	}
	expectEqual(t, got.Text, "SHEET A7 THROUGH AMD 2 PARTIAL\n08JAN27\nDIN Y HELD (MISSING AMENDMENT)\nEND\n")
	_, err = MakeSheet(profile, order, []string{amendment(1, "DIN Y 5"), "AMD A7 2\nEND"}, 0)
	expectEqual[error](t, err, &MessageError{1, 2, "", "a message needs at least one leg"})
	_, err = MakeSheet(Profile{}, order, nil, 0)
	expectEqual(t, err, errors.New("mealorders: the profile needs a SpecialRule"))
}

func TestCodesAreSpelledAsTheProfileFirstListsThem(t *testing.T) {
	const order = "ORDER A7\nQX417/08JAN27 LHR-JFK\nDIN Y 200 VGML 9\nQX90/08JAN27 LHR-SIN\nDIN Y 150\nDIN CREW 3\nEND"
	airline := profile
	airline.Services, airline.Cabins, airline.Specials = []string{"din"}, []string{"y", "crew"}, []string{"vgml", "VGML"}
	day := time.Date(2027, time.January, 8, 0, 0, 0, 0, time.UTC)
	a, b := Leg{"QX417", day, "LHR", "JFK"}, Leg{"QX90", day, "LHR", "SIN"}

	got := mustConfirm(t, airline, order)
	expectEqual(t, got.Text, mustConfirm(t, profile, order).Text)
	expectEqual(t, got.Cabins, []CabinLine{
		{a, "din", "y", &Trays{200, 191, map[string]int64{"vgml": 9}}, nil},
		{b, "din", "y", &Trays{150, 150, map[string]int64{}}, nil},
		{b, "din", "CREW", &Trays{3, 3, map[string]int64{}}, nil},
	})

	sheet := mustMakeSheet(t, airline, order)
	expectEqual(t, sheet.Text, mustMakeSheet(t, profile, order).Text)
	expectEqual(t, sheet.Lines, []SheetLine{
		{day, "din", "y", &Trays{350, 341, map[string]int64{"vgml": 9}}, 0},
		{day, "din", "CREW", &Trays{3, 3, map[string]int64{}}, 0},
	})

	afterGap := amendment(2, "DIN Y +1")
	held := mustConfirm(t, airline, order, afterGap)
	expectEqual(t, held.Text, mustConfirm(t, profile, order, afterGap).Text)
	expectEqual(t, held.Cabins[0], CabinLine{a, "din", "y", nil, &Hold{MissingAmendment, Count{}, map[string]Count{"vgml": {}}, true}})
	expectEqual(t, mustMakeSheet(t, airline, order, afterGap).Lines[0], SheetLine{day, "din", "y", nil, MissingAmendment})
}

// Callers may have stored these.
func TestEachReasonKeepsItsValue(t *testing.T) {
	expectEqual(t, []Reason{MissingAmendment, BelowZero, TooManySpecials, LegNotOrdered, MayBeARepeat}, []Reason{1, 2, 3, 4, 5})
}

func TestARefusalSaysWhere(t *testing.T) {
	var refusal *MessageError
	_, err := Confirm(profile, order, []string{amendment(1, "DIN Y 5"), amendment(2, "DIN Y VG\xffL 1")}, 0)
	if !errors.As(err, &refusal) {
		t.Fatal(err)
	}
	expectEqual(t, refusal, &MessageError{1, 3, "VG\uFFFDL", "the profile has no such special meal"})

	_, err = Confirm(profile, "", []string{""}, 0)
	if !errors.As(err, &refusal) {
		t.Fatal(err)
	}
	expectEqual(t, refusal.AmendmentIndex, -1)
}

func TestAMessageWithNoLegsIsRefused(t *testing.T) {
	_, err := Confirm(profile, order, []string{"AMD A7 1\nEND"}, 0)
	expectEqual[error](t, err, &MessageError{0, 2, "", "a message needs at least one leg"})
	_, err = Confirm(profile, "ORDER A7\nEND", nil, 0)
	expectEqual[error](t, err, &MessageError{-1, 2, "", "a message needs at least one leg"})
}

func TestReadHeading(t *testing.T) {
	for message, want := range map[string]Heading{order: {"A7", 0}, "amd b2 12\n\xff": {"B2", 12}, "AMD A7 12 FULL\n": {"A7", 12}, "": {}} {
		got, err := ReadHeading(message)
		expectEqual(t, got, want)
		expectEqual(t, err != nil, message == "")
	}
}

func TestAHeadingThatMayHaveBeenCutIsRefused(t *testing.T) {
	for _, message := range []string{"AMD A7 1", "ORDER A"} {
		got, err := ReadHeading(message)
		expectEqual(t, got, Heading{})
		expectEqual[error](t, err, &MessageError{-1, 1, "", "the heading has no line end after it, so it may have been cut short"})
	}
}
