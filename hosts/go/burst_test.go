package mealorders

import (
	"fmt"
	"go/ast"
	"go/parser"
	"go/token"
	"math/rand"
	"path/filepath"
	"reflect"
	"runtime"
	"runtime/pprof"
	"strings"
	"sync"
	"sync/atomic"
	"testing"
	"time"
)

// A call gives all that the function returned.
type call func() (any, error)

var entryPoints = map[string]func(Profile, string) (any, error){
	"Confirm":     func(p Profile, message string) (any, error) { return Confirm(p, message, nil, 0) },
	"MakeSheet":   func(p Profile, message string) (any, error) { return MakeSheet(p, message, nil, 0) },
	"ReadHeading": func(_ Profile, message string) (any, error) { return ReadHeading(message) },
}

func callOf(name string, airline Profile, message string) call {
	return func() (any, error) { return entryPoints[name](airline, message) }
}

func orderOfLegs(reference string, legs int) string {
	text := "ORDER " + reference + "\n"
	for flight := 1; flight <= legs; flight++ {
		text += fmt.Sprintf("QX%d/08JAN27 LHR-JFK\nDIN J 42 VGML 2\nDIN Y 200 VGML 9\n", flight)
	}
	return text + "END\n"
}

// expectBurst starts that many goroutines at once, and shares the calls out among them.
func expectBurst(t *testing.T, goroutines int, calls []call) {
	t.Helper()
	var left, wrong atomic.Int64
	start := make(chan struct{})
	for at, each := range calls {
		alone, aloneErr := each()
		for i := at; i < goroutines; i += len(calls) {
			left.Add(1)
			go func() {
				defer left.Add(-1)
				<-start
				if got, err := each(); !reflect.DeepEqual(got, alone) || !reflect.DeepEqual(err, aloneErr) {
					wrong.Add(1)
				}
			}()
		}
	}
	close(start)
	for left.Load() > 0 {
		// Each pause for the collector lets more callers start, as it would in a busy service.
		runtime.ReadMemStats(new(runtime.MemStats))
		time.Sleep(time.Millisecond)
	}

	if wrong.Load() > 0 {
		t.Errorf("%d calls didn't return what they did alone", wrong.Load())
	}
	// Go keeps its idle threads, so this is the most that there have been. The limit is 100 on four cores.
	if threads := pprof.Lookup("threadcreate").Count(); threads >= 25*max(4, runtime.NumCPU()) {
		t.Errorf("the process took %d threads", threads)
	}
}

func TestABurstIsAnsweredOnFewThreads(t *testing.T) {
	good := orderOfLegs("B2", 80)
	expectEqual(t, mustConfirm(t, profile, good).Complete, true)

	var calls []call
	for name := range entryPoints {
		for _, message := range []string{good, good, good, good, "X" + good} {
			calls = append(calls, callOf(name, profile, message))
		}
	}
	expectBurst(t, 5000, calls)
}

// Each function gets a burst of its own, so that one with no limit can't hide behind the others. The
// calls differ, and end in an answer, a refusal or a complaint about the profile. Go only adds a thread
// for a call that's slow, so blank lines make them slow for all of the functions alike.
func TestAnyBurstIsAnsweredOnFewThreads(t *testing.T) {
	random := rand.New(rand.NewSource(1))
	for name := range entryPoints {
		var calls []call
		for i := range 25 {
			airline := profile
			message := orderOfLegs(fmt.Sprint("B", i), 1+random.Intn(400)) + strings.Repeat("\n", 1_000_000)
			switch random.Intn(6) {
			case 0:
				message = message[:random.Intn(1000)]
			case 1:
				message = message[1:]
			case 2:
				airline.SpecialRule = 0
			}
			calls = append(calls, callOf(name, airline, message))
		}
		t.Run(name, func(t *testing.T) { expectBurst(t, 1000, calls) })
	}
}

func TestTheBurstsCoverEveryExportedFunction(t *testing.T) {
	paths, _ := filepath.Glob("*.go")
	found := 0
	for _, path := range paths {
		if strings.HasSuffix(path, "_test.go") {
			continue
		}
		file, err := parser.ParseFile(token.NewFileSet(), path, nil, 0)
		if err != nil {
			t.Fatal(err)
		}
		for _, declaration := range file.Decls {
			if f, ok := declaration.(*ast.FuncDecl); ok && f.Recv == nil && f.Name.IsExported() {
				found++
				if entryPoints[f.Name.Name] == nil {
					t.Errorf("%s isn't in entryPoints", f.Name.Name)
				}
			}
		}
	}
	expectEqual(t, found, len(entryPoints))
}

// It looks for as many calls inside the library as there are cores, since a busy machine would upset
// a test of their speed.
func TestCallsUseEveryCore(t *testing.T) {
	cores, message := runtime.NumCPU(), orderOfLegs("B2", 2000)
	var group sync.WaitGroup
	var done atomic.Bool
	defer group.Wait()
	defer done.Store(true)
	for range 2 * cores {
		group.Add(1)
		go func() {
			defer group.Done()
			for !done.Load() {
				MakeSheet(profile, message, nil, 0)
			}
		}()
	}

	most, stacks := 0, make([]byte, cores<<16)
	for start := time.Now(); most < cores; time.Sleep(time.Millisecond) {
		if time.Since(start) > 30*time.Second {
			t.Fatalf("at most %d calls ran at once on %d cores", most, cores)
		}
		most = max(most, strings.Count(string(stacks[:runtime.Stack(stacks, true)]), "._Cfunc_mealorders_"))
	}
}
