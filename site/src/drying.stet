// The proofs that have been pulled. There's a drying line for each pair of names and seed.
import widgets/dialog
import ./engine { Reading }
import ./order
import ./rules/drying_line { DryingLine, Hung, Label }

var lines = Map<Text, DryingLine<File>>()

pub live line = @lines.get(order.past) else DryingLine<File>()

pub fn hang(reading: Reading, picture: File) {
  if reading.is_blank { return }
  label = Label {
    marks: reading.marks,
    hung_at: Clock.now().ms(),
    caption: reading.caption(),
    old_lines: reading.old_lines,
  }

  edit ours = @lines.get_or_insert(order.past, DryingLine<File>())
  _ = ours.hang(Hung { label, picture })
}

pub fn ask_to_take_down(label: Label) {
  // Only the proof that was asked about comes down, and only if the person agrees.
  claim before take_down(_, marks) { marks == label.marks and dialog.confirm returned true }

  past = order.past

  // A destructive question starts with the focus on declining, so a second Enter keeps the proof.
  has_agreed = await dialog.confirm(
    "Take this proof down?",
    detail: "It will be gone for good. The words that you read on it stay read.",
    accept: "Take it down",
    decline: "Keep it",
    is_destructive: true,
  )
  if has_agreed { take_down(past, label.marks) }
}

fn take_down(past: Str, marks: Str) {
  if edit @lines.get(past) is some(theirs) { theirs.take_down(marks) }
}
