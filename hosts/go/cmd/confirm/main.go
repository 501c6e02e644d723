// Confirm prints the tray confirmation for an order and its amendments, which are one to a file.
// With -sheet, it prints each day's trays instead. It exits with 0 if the confirmation is complete, 1
// if it's partial, and 2 if there's none.
package main

import (
	"encoding/json"
	"errors"
	"flag"
	"fmt"
	"io"
	"os"
	"strconv"

	"mealorders"
)

func main() { os.Exit(run(os.Args[1:], os.Stdout, os.Stderr)) }

func run(args []string, stdout, stderr io.Writer) int {
	text, complete, err := confirm(args, stderr)
	if err == nil {
		_, err = io.WriteString(stdout, text)
	}
	if err != nil {
		fmt.Fprintln(stderr, "confirm:", err)
		return 2
	}
	if !complete {
		return 1
	}
	return 0
}

func confirm(args []string, stderr io.Writer) (text string, complete bool, err error) {
	var sentThrough uint64
	flags := flag.NewFlagSet("confirm", flag.ContinueOnError)
	flags.SetOutput(stderr)
	asSheet := flags.Bool("sheet", false, "print each day's trays in place of the confirmation")
	flags.Func("sent-through", "the highest amendment `number` that's known to have been sent", func(text string) (err error) {
		sentThrough, err = strconv.ParseUint(text, 10, 32)
		return err
	})
	if flags.Parse(args) != nil || flags.NArg() < 2 {
		return "", false, errors.New("expected [-sheet] [-sent-through N] PROFILE ORDER [AMENDMENT...]")
	}

	profile, err := readProfile(flags.Arg(0))
	if err != nil {
		return "", false, err
	}
	paths := flags.Args()[1:]
	messages := make([]string, len(paths))
	for i, path := range paths {
		contents, err := os.ReadFile(path)
		if err != nil {
			return "", false, err
		}
		messages[i] = string(contents)
	}

	if *asSheet {
		sheet, err := mealorders.MakeSheet(profile, messages[0], messages[1:], uint32(sentThrough))
		if err != nil {
			return "", false, withPath(err, paths)
		}
		return sheet.Text, sheet.Complete, nil
	}
	confirmation, err := mealorders.Confirm(profile, messages[0], messages[1:], uint32(sentThrough))
	if err != nil {
		return "", false, withPath(err, paths)
	}
	return confirmation.Text, confirmation.Complete, nil
}

// withPath names the file that a refusal is about. The first of the paths is the order's.
func withPath(err error, paths []string) error {
	var refusal *mealorders.MessageError
	if errors.As(err, &refusal) {
		return fmt.Errorf("%s: %w", paths[refusal.AmendmentIndex+1], err)
	}
	return err
}

var (
	specialRules    = map[string]mealorders.SpecialRule{"included": mealorders.SpecialsIncluded, "added": mealorders.SpecialsAdded}
	amendmentStyles = map[string]mealorders.AmendmentStyle{"changes": mealorders.Changes, "replacements": mealorders.Replacements}
)

// readProfile leaves a convention unset if it's misspelled, and Confirm then refuses the profile.
func readProfile(path string) (mealorders.Profile, error) {
	var file struct {
		Airline                    string
		SpecialRule                string `json:"special_rule"`
		AmendmentStyle             string `json:"amendment_style"`
		Services, Cabins, Specials []string
	}
	contents, err := os.ReadFile(path)
	if err != nil {
		return mealorders.Profile{}, err
	}
	if err := json.Unmarshal(contents, &file); err != nil {
		return mealorders.Profile{}, fmt.Errorf("%s: %w", path, err)
	}
	return mealorders.Profile{
		Airline:        file.Airline,
		SpecialRule:    specialRules[file.SpecialRule],
		AmendmentStyle: amendmentStyles[file.AmendmentStyle],
		Services:       file.Services,
		Cabins:         file.Cabins,
		Specials:       file.Specials,
	}, nil
}
