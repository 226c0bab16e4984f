// The proofs that have been pulled. There's a drying line for each pair of names and seed.
import ./engine { Reading }
import ./order
import ./rules/drying_line { DryingLine, Hung, Label }

var lines = Map<Text, DryingLine<File>>()

pub live line = @lines.get(order.past) else DryingLine<File>()

pub fn hang(reading: Reading, picture: File) {
  if reading.is_blank { return }
  label = Label { marks: reading.marks, hung_at: Clock.now().ms(), caption: reading.caption() }
  edit ours = @lines.get_or_insert(order.past, DryingLine<File>())
  _ = ours.hang(Hung { label, picture })
}
