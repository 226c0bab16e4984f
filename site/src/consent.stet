// Leave to throw away the tray or a proof. Neither can go without it, and only this file can give
// it.
import widgets/dialog
import ./bench

type Grounds = untouched | agreed

pub unique type Consent { grounds: Grounds }

// Returns none if the person wants to keep the tray.
pub fn ask() -> Consent? {
  // A tray that has been worked on only goes if the person agrees.
  claim result is none or bench.is_untouched returned true or dialog.confirm returned true

  if bench.is_untouched() { return Consent { grounds: :untouched } }

  // A destructive question starts with the focus on declining, so a second Enter keeps the tray.
  has_agreed = await dialog.confirm(
    "Set the type again?",
    detail: "The tray will go. Your proofs stay on their drying line.",
    accept: "Start again",
    decline: "Keep my tray",
    is_destructive: true,
  )
  if has_agreed { Consent { grounds: :agreed } } else { none }
}

// Leave to take down the one proof that has these marks.
pub unique type Leave { marks: Text }

pub fn Leave.marks(self) -> Text { @marks }

// Returns none if the person wants to keep the proof.
pub fn ask_to_take_down(marks: Str) -> Leave? {
  claim if result is some(leave) { leave.marks == marks and dialog.confirm returned true }

  has_agreed = await dialog.confirm(
    "Take this proof down?",
    detail: "It will be gone for good. The words that you read on it stay read.",
    accept: "Take it down",
    decline: "Keep it",
    is_destructive: true,
  )
  if has_agreed { Leave { marks } } else { none }
}
