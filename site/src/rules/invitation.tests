import ./samples

test "the invitation has both names, and spells out the date" {
  expect samples.invitation(7).lines() == [
    "TOGETHER WITH THEIR FAMILIES",
    "Nora & Elias",
    "ask the pleasure of your company",
    "at their wedding, on Saturday",
    "the 12th of June, 2027",
  ]
}

fn wording(date: Text) -> Text {
  day = Date.parse(date) else panic("the test's date is valid")
  Invitation { ..samples.invitation(7), date: day }.lines()[3..].join(" ")
}

test wording {
  "2027-01-31" => "at their wedding, on Sunday the 31st of January, 2027"
  "2027-03-22" => "at their wedding, on Monday the 22nd of March, 2027"
  "2027-12-03" => "at their wedding, on Friday the 3rd of December, 2027"
  "2027-05-11" => "at their wedding, on Tuesday the 11th of May, 2027"
}

test "a name is tidied, and is measured in characters" {
  expect name_from("  Mary \u{a0} Ann ") == "Mary Ann"
  expect name_from(" \u{3000}") is none
  expect name_from("\u{200b}") is none and name_from("Ann \u{200b}") == "Ann"
  expect name_from("é".repeat(24)) is not none
  expect name_from("e".repeat(25)) is none
}

test "a Hebrew name with a dash between its parts is set in one piece" {
  expect words_of("so he asked בת - שבע again.") == ["so", "he", "asked", "בת - שבע", "again."]
}

table Sample    | text: Str                  | is_leftward: Bool {
  latin         | "Ann"                      | false
  cyrillic      | "Иван"                     | false
  dash          | "-"                        | false
  number        | "2"                        | false
  hebrew        | "\u{5d1}\u{5ea}"           | true
  arabic        | "\u{639}\u{628}\u{62f}"    | true
  shaped_hebrew | "\u{fb31}\u{fb4a}"         | true
  shaped_arabic | "\u{fecb}\u{fe92}\u{feaa}" | true
  rohingya      | "\u{10d00}\u{10d01}"       | true
  adlam         | "\u{1e900}\u{1e923}"       | true
}

// The pieces are set from left to right, so only what's within a piece can run the other way.
test "one piece of a line has all that's written leftward, and the rest are single words" (
  first: Sample,
  rest: List<Sample>,
) {
  text = ([first] + rest).map(word => word.text).join(" ")
  leftward = Sample.all.filter(word => word.is_leftward).map(word => word.text)
  pieces = words_of(text)
  expect pieces.join(" ") == text
  expect pieces.count(piece => leftward.any(word => piece.contains(word))) <= 1
  for piece in pieces.filter(piece => piece.has(' ')) {
    expect leftward.any(word => piece.starts_with(word))
    expect leftward.any(word => piece.ends_with(word))
  }
}
