// The proofs that have been pulled. There's a drying line for each pair of names and seed.
import storage
import ./consent { Leave }
import ./engine { Reading }
import ./keeping
import ./order
import ./rules/drying_line { DryingLine, Hung, Label }

var lines = Map<Text, DryingLine<File>>()

pub live line = @lines.get(order.past) else DryingLine<File>()

// Whether any proof would be lost by leaving, even one on another line.
pub live has_unkept = @lines.any((_, it) => it.proofs.any(hung => hung.keeping == :refused))

// The marks of the last proof that the browser wouldn't erase, which is still hanging.
pub var unerased: Text? = none

live other_tabs = storage.watch(keeping.folder, on.outside_change: catch_up())

task find_our_line {
  restart on order.past

  catch_up()
}

// This also follows each of this tab's own changes, which stops any reading that began before it.
action catch_up() {
  restart if running

  past = order.past
  stored = await keeping.read_all(past) else return
  @lines.get_or_insert(past, DryingLine<File>()).catch_up(stored.map(it => it.1))
}

pub fn hang(reading: Reading, picture: File) {
  if reading.is_blank { return }
  label = Label {
    marks: reading.marks,
    hung_at: Clock.now().ms(),
    caption: reading.caption(),
    old_lines: reading.old_lines,
  }

  is_new = @lines.get_or_insert(order.past, DryingLine<File>()).hang(Hung { label, picture })
  if is_new { keep(order.past, @line.proofs[0]) }
}

action keep(past: Text, hung: Hung<File>) {
  overlap if running

  is_kept = await keeping.store(past, hung.label, hung.picture)
  if edit @lines.get(past) is some(theirs) {
    theirs.note_keeping(hung.label, if is_kept { :kept } else { :refused })
  }

  catch_up()
}

pub action take_down(take leave: Leave) {
  overlap if running

  (past, marks) = (order.past, leave.marks())
  is_unkept = @line.proofs.any(hung => hung.label.marks == marks and hung.keeping == :refused)
  @unerased = none
  if await keeping.erase(past, leave) or is_unkept {
    if edit @lines.get(past) is some(theirs) { theirs.take_down(marks) }
  } else {
    @unerased = marks
  }

  catch_up()
}
