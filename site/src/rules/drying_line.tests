// A picture is only a number here.
fn pulled(marks: Str, at: Int, old_lines: [Text] = []) -> Hung<Int> {
  Hung { label: Label { marks, hung_at: at, caption: "{marks} at {at}", old_lines }, picture: at }
}

fn captions(line: DryingLine<Int>) -> List<Text> { line.proofs.map(hung => hung.label.caption) }

test "the latest proof comes first, whatever the clock says, and a repeat changes nothing" {
  var line = DryingLine<Int>()
  for (marks, at) in [("c", 500), ("b", 500), ("a", 20)] { expect line.hang(pulled(marks, at)) }
  expect not line.hang(pulled("c", 900))
  expect captions(line) == ["a at 20", "b at 500", "c at 500"]
  expect line.proofs.map(hung => hung.label.hung_at) == [502, 501, 500]
}

test "a proof that has gone is looked for at the next older, or else at the next newer" {
  var line = DryingLine<Int>()
  expect line.place_for(pulled("a", 10).label) is none
  for (marks, at) in [("a", 10), ("m", 20), ("z", 30)] { _ = line.hang(pulled(marks, at)) }
  for (marks, at, place) in [("m", 20, 1), ("x", 40, 0), ("x", 20, 1), ("b", 20, 2), ("x", 5, 2)] {
    expect line.place_for(pulled(marks, at).label) == place
  }
}

test "lines are looked for on the oldest proof that has them all, and never on several" {
  var line = DryingLine<Int>()
  sheets: List<List<Text>> = [["ship"], ["dog", "man"], ["ship", "dog"], ["ship", "dog"]]
  for at, old_lines in sheets { _ = line.hang(pulled("{at}", at, old_lines: old_lines)) }
  expect line.oldest_with(["dog"])?.picture == 1
  expect line.oldest_with(["ship", "dog"])?.picture == 2
  expect line.oldest_with(["ship", "man"]) is none and line.oldest_with(["do"]) is none
}

fn kept(marks: Str, at: Int) -> Hung<Int> { Hung { ..pulled(marks, at), keeping: :kept } }

test "catching up takes in other tabs' changes, and leaves what the browser hasn't got" {
  var line = DryingLine<Int>()
  for (marks, at) in [("a", 10), ("b", 20), ("c", 30), ("d", 40)] {
    _ = line.hang(pulled(marks, at))
  }

  line.note_keeping(pulled("a", 10).label, :kept)
  line.note_keeping(pulled("b", 20).label, :kept)
  line.note_keeping(pulled("c", 30).label, :refused)

  // Another tab has taken "a" down, and two have hung "e".
  line.catch_up([kept("e", 50), kept("b", 20), kept("e", 15), kept("f", 30)])
  expect captions(line) == ["d at 40", "f at 30", "c at 30", "b at 20", "e at 15"]
}
