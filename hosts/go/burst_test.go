package mealorders

import (
	"fmt"
	"reflect"
	"runtime"
	"runtime/pprof"
	"sync"
	"sync/atomic"
	"testing"
)

// A call gives all that the function returned.
type call func() (any, error)

var entryPoints = map[string]func(Profile, string) (any, error){
	"Confirm":     func(p Profile, message string) (any, error) { return Confirm(p, message, nil, 0) },
	"MakeSheet":   func(p Profile, message string) (any, error) { return MakeSheet(p, message, nil, 0) },
	"ReadHeading": func(_ Profile, message string) (any, error) { return ReadHeading(message) },
}

func callOf(name string, airline Profile, message string) call {
	return func() (any, error) { return entryPoints[name](airline, message) }
}

func orderOfLegs(reference string, legs int) string {
	text := "ORDER " + reference + "\n"
	for flight := 1; flight <= legs; flight++ {
		text += fmt.Sprintf("QX%d/08JAN27 LHR-JFK\nDIN J 42 VGML 2\nDIN Y 200 VGML 9\n", flight)
	}
	return text + "END\n"
}

// expectBurst starts that many goroutines at once, and shares the calls out among them.
func expectBurst(t *testing.T, goroutines int, calls []call) {
	t.Helper()
	var group sync.WaitGroup
	var wrong atomic.Int64
	start := make(chan struct{})
	for at, each := range calls {
		alone, aloneErr := each()
		for i := at; i < goroutines; i += len(calls) {
			group.Add(1)
			go func() {
				defer group.Done()
				<-start
				if got, err := each(); !reflect.DeepEqual(got, alone) || !reflect.DeepEqual(err, aloneErr) {
					wrong.Add(1)
				}
			}()
		}
	}
	close(start)
	group.Wait()

	if wrong.Load() > 0 {
		t.Errorf("%d calls didn't return what they did alone", wrong.Load())
	}
	// Go keeps its idle threads, so this is the most that there have been. The limit is 100 on four cores.
	if threads := pprof.Lookup("threadcreate").Count(); threads >= 25*max(4, runtime.NumCPU()) {
		t.Errorf("the process took %d threads", threads)
	}
}

func TestABurstIsAnsweredOnFewThreads(t *testing.T) {
	good := orderOfLegs("B2", 80)
	expectEqual(t, mustConfirm(t, profile, good).Complete, true)

	var calls []call
	for name := range entryPoints {
		for _, message := range []string{good, good, good, good, "X" + good} {
			calls = append(calls, callOf(name, profile, message))
		}
	}
	expectBurst(t, 5000, calls)
}
