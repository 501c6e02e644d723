package main

import (
	"strings"
	"testing"
)

func TestRun(t *testing.T) {
	const start = "sample/profile.json sample/order.txt "
	for _, test := range []struct {
		args           string
		code           int
		stdout, stderr string
	}{
		{start + "sample/amd2.txt sample/amd1.txt sample/amd1.txt", 0, `CONFIRM A7 THROUGH AMD 2 COMPLETE
QX417/08JAN27 LHR-JFK
DIN J TOTAL 40 ORDINARY 38 VGML 2
DIN Y TOTAL 207 ORDINARY 193 CHML 4 VGML 10
DIN CREW TOTAL 13 ORDINARY 13
END
`, ""},
		{start + "sample/amd2.txt", 1, `CONFIRM A7 THROUGH AMD 2 PARTIAL
MISSING AMD 1
QX417/08JAN27 LHR-JFK
DIN J TOTAL 40 ORDINARY 38 VGML 2
DIN Y HELD (MISSING AMENDMENT) TOTAL ? CHML ? VGML ? OTHERS ?
DIN CREW HELD (MISSING AMENDMENT) TOTAL 13 OTHERS ?
END
`, ""},
		{"-sent-through 2 " + start + "sample/amd1.txt", 1, `CONFIRM A7 THROUGH AMD 2 PARTIAL
MISSING AMD 2
QX417/08JAN27 LHR-JFK
DIN J HELD (MISSING AMENDMENT) TOTAL ? KSML ? VGML ? OTHERS ?
DIN Y HELD (MISSING AMENDMENT) TOTAL ? CHML ? VGML ? OTHERS ?
DIN CREW HELD (MISSING AMENDMENT) TOTAL ? OTHERS ?
END
`, ""},
		{start + "sample/amd1.txt sample/order.txt", 2, "",
			"confirm: sample/order.txt: line 1, at \"ORDER\": expected an amendment, and not an order\n"},
		{"sample/profile.json sample/amd1.txt", 2, "",
			"confirm: sample/amd1.txt: line 1, at \"AMD\": expected an order, and not an amendment\n"},
		{"", 2, "", "confirm: expected [-sent-through N] PROFILE ORDER [AMENDMENT...]\n"},
	} {
		var stdout, stderr strings.Builder
		code := run(strings.Fields(test.args), &stdout, &stderr)
		if code != test.code || stdout.String() != test.stdout || stderr.String() != test.stderr {
			t.Errorf("%q exited with %d:\n%s%s", test.args, code, &stdout, &stderr)
		}
	}
}
