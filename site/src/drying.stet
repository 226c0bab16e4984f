// The proofs that have been pulled. There's a drying line for each pair of names and seed.
import storage
import widgets/dialog
import ./engine { Reading }
import ./keeping
import ./order
import ./rules/drying_line { DryingLine, Hung, Label }

var lines = Map<Text, DryingLine<File>>()

pub live line = @lines.get(order.past) else DryingLine<File>()

// Whether any proof would be lost by leaving, even one on another line.
pub live has_unkept = @lines.any((_, it) => it.proofs.any(hung => hung.keeping == :refused))

// The last proof that the browser wouldn't erase, which is still hanging.
pub var stuck: Label? = none

live other_tabs = storage.watch(keeping.folder, on.outside_change: catch_up())

task find_our_line {
  restart on order.past

  catch_up()
}

// This also follows each of this tab's own changes, which stops any reading that began before it.
action catch_up() {
  restart if running

  past = order.past
  stored = await keeping.read_all(past) else return
  @lines.get_or_insert(past, DryingLine<File>()).catch_up(stored.map(it => it.1))
}

pub fn hang(reading: Reading, picture: File) {
  if reading.is_blank { return }
  label = Label {
    marks: reading.marks,
    hung_at: Clock.now().ms(),
    caption: reading.caption(),
    old_lines: reading.old_lines,
  }

  is_new = @lines.get_or_insert(order.past, DryingLine<File>()).hang(Hung { label, picture })
  if is_new { keep(order.past, @line.proofs[0]) }
}

action keep(past: Text, hung: Hung<File>) {
  overlap if running

  is_kept = await keeping.store(past, hung.label, hung.picture)
  if edit @lines.get(past) is some(theirs) {
    theirs.note_keeping(hung.label, if is_kept { :kept } else { :refused })
  }

  catch_up()
}

pub fn ask_to_take_down(hung: Hung<File>) {
  // Only the proof that was asked about comes down, and only if the person agrees.
  claim before take_down(_, taken) { taken.label == hung.label and dialog.confirm returned true }

  past = order.past

  // A destructive question starts with the focus on declining, so a second Enter keeps the proof.
  has_agreed = await dialog.confirm(
    "Take this proof down?",
    detail: "It will be gone for good. The words that you read on it stay read.",
    accept: "Take it down",
    decline: "Keep it",
    is_destructive: true,
  )
  if has_agreed { take_down(past, hung) }
}

action take_down(past: Text, hung: Hung<File>) {
  overlap if running

  @stuck = none
  is_erased = await keeping.erase(past, hung.label.marks)
  if not is_erased and hung.keeping != :refused {
    @stuck = hung.label
  } else if edit @lines.get(past) is some(theirs) {
    theirs.take_down(hung.label.marks)
  }

  catch_up()
}
