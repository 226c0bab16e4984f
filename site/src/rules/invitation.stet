// What the couple asks the printer for, and how the printer words it.
import time { Date }
import unicode

// Two names of this length can still be read when they share a line.
pub const longest_name = 24

pub type Name = Text where 1 <= it.char_count() <= longest_name
pub type Seed = Int where 1 <= it <= 9999, "Choose a seed from 1 to 9999."

pub data Invitation { first: Name, second: Name, date: Date, seed: Seed }

// Every job that this metal has printed had the same number of lines.
pub const line_count = 5

pub type Lines = List<Text> where it.size == line_count

// Tidies a name as it was typed, and returns none if it's blank or too long.
pub fn name_from(typed: Str) -> Name? {
  // An invisible word could never be read on a proof, so the story could never be finished.
  words =
    unicode.words(typed).list().filter(word => not word.chars.all(unicode.is_default_ignorable))
  Name.of(words.join(" "))
}

const weekdays: List<Text> = [
  "Monday", "Tuesday", "Wednesday", "Thursday", "Friday", "Saturday", "Sunday",
]

const months: List<Text> = [
  "January", "February", "March", "April", "May", "June", "July", "August", "September", "October",
  "November", "December",
]

pub fn Invitation.lines(self) -> Lines {
  [
    "TOGETHER WITH THEIR FAMILIES",
    "{@first} & {@second}",
    "ask the pleasure of your company",
    "at their wedding, on {weekdays[@date.weekday() - 1]}",
    "the {@date.day}{ordinal_suffix(@date.day)} of {months[@date.month - 1]}, {@date.year}",
  ]
}

table ordinal_suffix(day: Int) -> Str {
  1 or 21 or 31 => "st"
  2 or 22       => "nd"
  3 or 23       => "rd"
  else          => "th"
}

// Words are set from left to right, so a run of Hebrew or Arabic ones is kept in one piece, for the
// browser to put in order.
pub fn words_of(text: Str) -> List<Text> {
  var words = List<Text>(), was_leftward = false
  for word in text.split(' ') {
    is_leftward = word.chars.any(letter => letter is '\u{590}'..='\u{8ff}')
    if is_leftward and was_leftward {
      words[words.size - 1].add(" {word}")
    } else {
      words.push(word)
    }

    was_leftward = is_leftward
  }

  words
}

expect words_of("Mary Ann & בת שבע") == ["Mary", "Ann", "&", "בת שבע"]
