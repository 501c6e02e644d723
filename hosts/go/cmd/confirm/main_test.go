package main

import (
	"fmt"
	"os"
	"path/filepath"
	"strings"
	"testing"
)

func TestRun(t *testing.T) {
	const start = "sample/profile.json sample/order.txt "
	for _, test := range []struct {
		args           string
		code           int
		stdout, stderr string
	}{
		{start + "sample/amd2.txt sample/amd1.txt sample/amd1.txt", 0, `CONFIRM A7 THROUGH AMD 2 COMPLETE
QX417/08JAN27 LHR-JFK
DIN J TOTAL 40 ORDINARY 38 VGML 2
DIN Y TOTAL 207 ORDINARY 193 CHML 4 VGML 10
DIN CREW TOTAL 13 ORDINARY 13
END
`, ""},
		{start + "sample/amd2.txt", 1, `CONFIRM A7 THROUGH AMD 2 PARTIAL
MISSING AMD 1
QX417/08JAN27 LHR-JFK
DIN J TOTAL 40 ORDINARY 38 VGML 2
DIN Y HELD (MISSING AMENDMENT) TOTAL ? CHML ? VGML ? OTHERS ?
DIN CREW HELD (MISSING AMENDMENT) TOTAL 13 OTHERS ?
END
`, ""},
		{"-sent-through 2 " + start + "sample/amd1.txt", 1, `CONFIRM A7 THROUGH AMD 2 PARTIAL
MISSING AMD 2
QX417/08JAN27 LHR-JFK
DIN J HELD (MISSING AMENDMENT) TOTAL ? KSML ? VGML ? OTHERS ?
DIN Y HELD (MISSING AMENDMENT) TOTAL ? CHML ? VGML ? OTHERS ?
DIN CREW HELD (MISSING AMENDMENT) TOTAL ? OTHERS ?
END
`, ""},
		{start + "sample/amd1.txt sample/order.txt", 2, "",
			"confirm: sample/order.txt: line 1, at \"ORDER\": expected an amendment, and not an order\n"},
		{"sample/profile.json sample/amd1.txt", 2, "",
			"confirm: sample/amd1.txt: line 1, at \"AMD\": expected an order, and not an amendment\n"},
		{"-sheet sample/profile.json sample/two-days.txt", 0, `SHEET A7 COMPLETE
08JAN27
DIN J TOTAL 42 ORDINARY 41 KSML 1
DIN Y TOTAL 350 ORDINARY 334 CHML 4 VGML 12
DIN CREW TOTAL 10 ORDINARY 10
BRK CREW TOTAL 22 ORDINARY 22
09JAN27
DIN Y TOTAL 180 ORDINARY 180
END
`, ""},
		{"-sheet -sent-through 2 " + start + "sample/amd1.txt", 1, `SHEET A7 THROUGH AMD 2 PARTIAL
08JAN27
DIN J HELD (MISSING AMENDMENT)
DIN Y HELD (MISSING AMENDMENT)
DIN CREW HELD (MISSING AMENDMENT)
END
`, ""},
		{"-sheet " + start + "sample/amd1.txt sample/order.txt", 2, "",
			"confirm: sample/order.txt: line 1, at \"ORDER\": expected an amendment, and not an order\n"},
		{"", 2, "", "confirm: expected [-sheet] [-sent-through N] PROFILE ORDER [AMENDMENT...]\n"},
	} {
		var stdout, stderr strings.Builder
		code := run(strings.Fields(test.args), &stdout, &stderr)
		if code != test.code || stdout.String() != test.stdout || stderr.String() != test.stderr {
			t.Errorf("%q exited with %d:\n%s%s", test.args, code, &stdout, &stderr)
		}
	}
}

func TestEachConventionInAProfile(t *testing.T) {
	folder := t.TempDir()
	save := func(name, contents string) string {
		path := filepath.Join(folder, name)
		if err := os.WriteFile(path, []byte(contents), 0o600); err != nil {
			t.Fatal(err)
		}
		return path
	}
	const leg = "QX417/08JAN27 LHR-JFK\n"
	order := save("order.txt", "ORDER A7\n"+leg+"DIN Y 100 VGML 4\nEND")
	amendment := save("amd1.txt", "AMD A7 1\n"+leg+"DIN Y 10\nEND")
	confirmed := func(trays string) string {
		return "CONFIRM A7 THROUGH AMD 1 COMPLETE\n" + leg + "DIN Y " + trays + " VGML 4\nEND\n"
	}

	for _, test := range []struct {
		rule, style string
		code        int
		output      string
	}{
		{"included", "replacements", 0, confirmed("TOTAL 10 ORDINARY 6")},
		{"included", "changes", 0, confirmed("TOTAL 110 ORDINARY 106")},
		{"added", "replacements", 0, confirmed("TOTAL 14 ORDINARY 10")},
		{"added", "changes", 0, confirmed("TOTAL 114 ORDINARY 110")},
		{"add", "changes", 2, "confirm: mealorders: the profile needs a SpecialRule\n"},
		{"added", "change", 2, "confirm: mealorders: the profile needs an AmendmentStyle\n"},
	} {
		profile := save("profile.json", fmt.Sprintf(`{"airline": "QX", "special_rule": %q, "amendment_style": %q,
			"services": ["DIN"], "cabins": ["Y"], "specials": ["VGML"]}`, test.rule, test.style))
		var output strings.Builder
		code := run([]string{profile, order, amendment}, &output, &output)
		if code != test.code || output.String() != test.output {
			t.Errorf("%s and %s exited with %d:\n%s", test.rule, test.style, code, &output)
		}
	}
}

func TestAFileThatCannotBeReadIsNamed(t *testing.T) {
	for _, test := range []struct{ args, file string }{
		{"sample/profile.json sample/order.txt sample/absent.txt", "sample/absent.txt"},
		{"sample/amd1.txt sample/order.txt", "sample/amd1.txt"}, // The profile isn't JSON.
	} {
		for _, flag := range []string{"", "-sheet "} {
			var stdout, stderr strings.Builder
			code := run(strings.Fields(flag+test.args), &stdout, &stderr)
			if code != 2 || stdout.Len() != 0 || !strings.Contains(stderr.String(), test.file) {
				t.Errorf("%q exited with %d:\n%s%s", flag+test.args, code, &stdout, &stderr)
			}
		}
	}
}

// Cut down to 32 bits, this number would be 0, and the order would seem complete.
func TestTooLargeANumberIsRefused(t *testing.T) {
	var stdout, stderr strings.Builder
	code := run(strings.Fields("-sent-through 4294967296 sample/profile.json sample/order.txt"), &stdout, &stderr)
	if code != 2 || stdout.Len() != 0 {
		t.Errorf("it exited with %d:\n%s%s", code, &stdout, &stderr)
	}
}
