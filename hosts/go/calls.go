package mealorders

// #cgo LDFLAGS: ${SRCDIR}/lib/libmealorders.a
// #include <stdlib.h>
// #include "lib/mealorders.h"
import "C"

import (
	_ "embed"
	"errors"
	"fmt"
	"runtime"
	"strings"
	"unsafe"
)

// Go's build cache ignores an archive in LDFLAGS, so this makes it notice a new one.
//
//go:embed lib/libmealorders.a
var _ string

// Confirm confirms an order. The amendments may be in any order, and may be repeated. If a message
// can't be read, the error is a *MessageError.
//
// Nothing in the messages can show that the last amendment was lost. So if you know that a number
// was sent, as you do when its message was refused, pass the highest as sentThrough, and otherwise 0.
// A refused amendment only counts as missing if you leave out its readable copies too.
func Confirm(profile Profile, order string, amendments []string, sentThrough uint32) (*Confirmation, error) {
	s := openSession()
	defer s.close()

	cProfile, err := s.profile(profile)
	if err != nil {
		return nil, err
	}
	result := alloc[C.mealorders_ConfirmationOrRefusal](s)
	if C.mealorders_try_confirm(s.heap, cProfile, s.str(order), s.slice(amendments), C.uint32_t(sentThrough), result) != returned {
		return nil, stopped()
	}
	if result.kind == C.mealorders_ConfirmationOrRefusal_failed {
		return nil, s.refusal(payload[C.mealorders_Refusal](&result.anon0[0]))
	}

	confirmation := payload[C.mealorders_Confirmation](&result.anon0[0])
	text, complete := alloc[C.mealorders_Text](s), alloc[C.bool](s)
	if C.mealorders_try_write_confirmation(s.heap, confirmation, text) != returned ||
		C.mealorders_try_Confirmation_is_complete(s.heap, confirmation, complete) != returned {
		return nil, stopped()
	}
	return goConfirmation(confirmation, text, bool(*complete)), nil
}

// MakeSheet adds up each day's trays for the cooks. It takes what Confirm does, and gives the same
// errors.
func MakeSheet(profile Profile, order string, amendments []string, sentThrough uint32) (*Sheet, error) {
	s := openSession()
	defer s.close()

	cProfile, err := s.profile(profile)
	if err != nil {
		return nil, err
	}
	result := alloc[C.mealorders_SheetOrRefusal](s)
	if C.mealorders_try_make_sheet(s.heap, cProfile, s.str(order), s.slice(amendments), C.uint32_t(sentThrough), result) != returned {
		return nil, stopped()
	}
	if result.kind == C.mealorders_SheetOrRefusal_failed {
		return nil, s.refusal(payload[C.mealorders_Refusal](&result.anon0[0]))
	}

	sheet := payload[C.mealorders_Sheet](&result.anon0[0])
	text := alloc[C.mealorders_Text](s)
	if C.mealorders_try_write_sheet(s.heap, sheet, text) != returned {
		return nil, stopped()
	}
	return goSheet(sheet, text), nil
}

// ReadHeading reads just a message's first line, so that a mailbox can file it with its order. A
// line that has no line end after it is refused, since it may have been cut short.
func ReadHeading(message string) (Heading, error) {
	s := openSession()
	defer s.close()

	result := alloc[C.mealorders_HeadingOrRefusal](s)
	if C.mealorders_try_read_heading(s.heap, s.str(message), result) != returned {
		return Heading{}, stopped()
	}
	if result.kind == C.mealorders_HeadingOrRefusal_failed {
		return Heading{}, s.refusal(payload[C.mealorders_Refusal](&result.anon0[0]))
	}

	c := payload[C.mealorders_Heading](&result.anon0[0])
	heading := Heading{Reference: goString(&c.reference)}
	if c.amendment.is_some {
		heading.Amendment = uint32(c.amendment.value)
	}
	return heading, nil
}

const returned = C.mealorders_RETURNED

func stopped() error {
	return fmt.Errorf("mealorders: the call stopped: %s", C.GoString(C.mealorders_stopped()))
}

// A session owns the memory of one Go call, including all that the library allocates for it.
type session struct {
	heap   *C.mealorders_Heap
	blocks []unsafe.Pointer
	pins   runtime.Pinner
}

// Each open session takes a thread, and Go ends a process that has 10,000. So callers wait here, where
// they take none.
var turns = make(chan struct{}, runtime.NumCPU())

// openSession waits for a turn. A caller that has one mustn't ask for another.
func openSession() *session {
	turns <- struct{}{}
	runtime.LockOSThread() // The reason why a call stopped is kept by its thread.
	s := &session{}
	s.heap = alloc[C.mealorders_Heap](s)
	return s
}

func (s *session) close() {
	C.mealorders_free_heap(s.heap)
	for _, block := range s.blocks {
		C.free(block)
	}
	s.pins.Unpin()
	runtime.UnlockOSThread()
	<-turns
}

// alloc makes a zero T in C's memory, where Go's collector won't look at the library's pointers.
func alloc[T any](s *session) *T {
	var zero T
	size := unsafe.Sizeof(zero)
	block := C.malloc(C.size_t(size))
	clear(unsafe.Slice((*byte)(block), size))
	s.blocks = append(s.blocks, block)
	return (*T)(block)
}

// str lends a string to the library, which only takes UTF-8. Damaged bytes become U+FFFD, so the
// message is refused with a line number, like any other that can't be read.
func (s *session) str(text string) C.mealorders_Str {
	text = strings.ToValidUTF8(text, "\uFFFD")
	if text == "" {
		return C.mealorders_Str{}
	}
	data := unsafe.StringData(text)
	s.pins.Pin(data)
	return C.mealorders_Str{data: (*C.char)(unsafe.Pointer(data)), size: C.size_t(len(text))}
}

func (s *session) text(text string) C.mealorders_Text {
	lent := s.str(text)
	return C.mealorders_Text{data: lent.data, size: lent.size}
}

func (s *session) texts(texts []string) C.mealorders_TextList {
	if len(texts) == 0 {
		return C.mealorders_TextList{}
	}
	items := make([]C.mealorders_Text, len(texts))
	for i, text := range texts {
		items[i] = s.text(text)
	}
	s.pins.Pin(&items[0])
	return C.mealorders_TextList{data: &items[0], size: C.size_t(len(items))}
}

func (s *session) slice(texts []string) C.mealorders_TextSlice {
	list := s.texts(texts)
	return C.mealorders_TextSlice{data: list.data, size: list.size}
}

func (s *session) profile(profile Profile) (*C.mealorders_Profile, error) {
	c := &C.mealorders_Profile{
		airline:  s.text(profile.Airline),
		services: s.texts(profile.Services),
		cabins:   s.texts(profile.Cabins),
		specials: s.texts(profile.Specials),
	}
	switch profile.SpecialRule {
	case SpecialsIncluded:
		c.special_rule = C.mealorders_SpecialRule_included
	case SpecialsAdded:
		c.special_rule = C.mealorders_SpecialRule_added
	default:
		return nil, errors.New("mealorders: the profile needs a SpecialRule")
	}
	switch profile.AmendmentStyle {
	case Changes:
		c.amendment_style = C.mealorders_AmendmentStyle_changes
	case Replacements:
		c.amendment_style = C.mealorders_AmendmentStyle_replacements
	default:
		return nil, errors.New("mealorders: the profile needs an AmendmentStyle")
	}
	return c, nil
}

func (s *session) refusal(c *C.mealorders_Refusal) error {
	explanation := alloc[C.mealorders_Str](s)
	if C.mealorders_try_explain(s.heap, c.problem, explanation) != returned {
		return stopped()
	}
	refusal := &MessageError{
		AmendmentIndex: -1,
		Line:           int(c.line),
		Word:           goString(&c.word),
		Explanation:    C.GoStringN(explanation.data, C.int(explanation.size)),
	}
	if c.amendment_index.is_some {
		refusal.AmendmentIndex = int(c.amendment_index.value)
	}
	return refusal
}
