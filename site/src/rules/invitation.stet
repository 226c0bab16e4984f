// What the couple asks the printer for, and how the printer words it.
import time { Date }
import unicode

// Two names of this length can still be read when they share a line.
pub const longest_name = 24

pub type Name = Text where 1 <= it.char_count() <= longest_name
pub type Seed = Int where 1 <= it <= 9999, "Choose a seed from 1 to 9999."

// These are the dates that the form's field can show.
pub type Day = Date where 1 <= it.year <= 9999

pub data Invitation { first: Name, second: Name, date: Day, seed: Seed }

// Every job that this metal has printed had the same number of lines.
pub const line_count = 5

pub type Lines = List<Text> where it.size == line_count

// Tidies a name as it was typed, and returns none if it's blank or too long.
pub fn name_from(typed: Str) -> Name? {
  // An invisible word could never be read on a proof, so the story could never be finished.
  words =
    unicode.words(typed).list().filter(word => not word.chars.all(unicode.is_default_ignorable))
  Name.of(words.join(" "))
}

const weekdays: List<Text> = [
  "Monday", "Tuesday", "Wednesday", "Thursday", "Friday", "Saturday", "Sunday",
]

const months: List<Text> = [
  "January", "February", "March", "April", "May", "June", "July", "August", "September", "October",
  "November", "December",
]

pub fn Invitation.lines(self) -> Lines {
  [
    "TOGETHER WITH THEIR FAMILIES",
    "{@first} & {@second}",
    "ask the pleasure of your company",
    "at their wedding, on {weekdays[@date.weekday() - 1]}",
    "the {@date.day}{ordinal_suffix(@date.day)} of {months[@date.month - 1]}, {@date.year}",
  ]
}

table ordinal_suffix(day: Int) -> Str {
  1 or 21 or 31 => "st"
  2 or 22       => "nd"
  3 or 23       => "rd"
  else          => "th"
}

// Words are set from left to right. So any that are written leftward are kept in one piece, with
// whatever lies between them, for the browser to put in order.
pub fn words_of(text: Str) -> List<Text> {
  words = text.split(' ').list().map(word => "{word}")
  first = words.find_where(word => word.chars.any(is_leftward)) else return words
  last = words.find_last_where(word => word.chars.any(is_leftward)) else panic("there's a first")
  words[..first] + [words[first..last + 1].join(" ")] + words[last + 1..]
}

// These are the ranges that Unicode keeps for scripts such as Hebrew and Arabic.
fn is_leftward(letter: Char) -> Bool {
  letter is '\u{590}'..='\u{8ff}' | '\u{fb1d}'..='\u{fdff}' | '\u{fe70}'..='\u{fefc}'
    or letter is '\u{10800}'..='\u{10fff}' | '\u{1e800}'..='\u{1efff}'
}

expect words_of("Mary Ann & בת שבע") == ["Mary", "Ann", "&", "בת שבע"]
