// Whatever the names and the seed, every old line can be read. These tests use the browser's own
// fonts, since how much metal a line needs depends on them.
import json { Json }
import test_tabs { BrowserTab, css }
import ./rules/story { WordId }
import ./steps { open_shop, print, recall, rows }

with test_tabs

data Entry { past: Text, words: List<WordId> }
Entry is Json

// The only old lines that have a name in them, as a job and a line.
const named_lines = [(3, 1), (5, 3)]

// A notebook in which all the other old lines have been read. It's for seed 7, whose past is about
// the second name.
fn all_but_named_lines(first: Str, second: Str) -> Text {
  var words = List<WordId>()
  for job in 1..=5 {
    for line in 0..5 {
      if named_lines.has((job, line)) { continue }
      for index in 0..10 { words.push(WordId { job, line, index }) }
    }
  }

  notebook: List<Entry> = [Entry { past: "7\n{first}\n{second}", words }]
  json.encode(notebook)
}

fn is_told(tab: BrowserTab) -> Bool { tab.has_text(css("#progress"), "That is the whole story.") }

// Seed 8328's past, in the order that it's recalled. No seed's is longer.
fn longest_past(name: Str) -> Text {
  """
    NOTICE, NOVEMBER 1896
    Loss of the Patience
    on Gannet Rock, in sight of home.
    Four hands were brought ashore.
    Tobias was not among them.
    STRAYED, JANUARY 1897
    A Sandy Lurcher
    called Farthing, seen going north.
    He is all I have left of Tobias.
    Please send word to the old mill.
    WITH GREAT JOY, OCTOBER 1896
    {name} & Tobias
    will marry on the first Sunday
    after the Patience comes home.
    Supper follows at the old mill.
    AT NORTHWICK, MARCH 1897
    Who Knows Him?
    The sea left us a man with no name.
    Now a sandy lurcher has come,
    and will not leave his door.
    AT THE OLD MILL, JUNE 1947
    Fifty Years Wed
    He never did remember asking,
    so he asked {name} again.
    Every dog since has been Farthing.
    """
}

// The date is a short one too, since its letters add to the metal of the last two lines.
test "the longest past can be read to its end, with the shortest names and with the longest" {
  set_time_limit(40m)
  (first, second) = each(("I", "J"), ("Maximiliana Wilhelmina J", "Wolfeschlegelsteinhausen"))
  tab = open_shop(address: "/?first={first}&second={second}&date=2026-05-01&seed=8328")
  var printed = List<Text>()
  for _ in 0..5 {
    recall(tab, rows)
    printed.append(print(tab))
  }

  expect printed.join("\n") == longest_past(second)
  expect is_told(tab)
}

test "the old lines can be read with a long name in them, or one that takes a lot of metal" {
  set_time_limit(5m)
  name = each("W".repeat(24), "Anne - Marie d' Arc . I", "😀".repeat(7), "█".repeat(24))
  tab = open_shop(address: "/?first=I&second={name}", notebook: all_but_named_lines("I", name))
  expect not is_told(tab)
  recall(tab, [rows[1], rows[3]])
  lines = print(tab)
  expect (lines[1], lines[3]) == ("{name} & Edwin", "so he asked {name} again.")
  expect is_told(tab)
  expect tab.texts(css("ol button")) == [lines[1], lines[3]]
}

test "the spare metal from heavy names doesn't blot an old headline" {
  set_time_limit(5m)
  name = "█".repeat(5)
  tab = open_shop(address: "/?first={name}&second={name}")
  recall(tab, [rows[1]])
  expect print(tab)[1] == "Loss of the Merrow"
}

test "a word that leaves no mark doesn't stop the story from being finished" {
  set_time_limit(5m)
  name = "Ann \u{2800} Lee"
  tab = open_shop(
    address: "/?first=Nora&second={name}",
    notebook: all_but_named_lines("Nora", name),
  )
  recall(tab, [rows[1], rows[3]])
  expect not is_told(tab)
  _ = print(tab)
  expect is_told(tab)
  expect tab.count(css("ol button")) == 2
}

test "a renamed sailor's lines stay read, and his new name can be printed" {
  set_time_limit(5m)
  (first, second, sailor) = each(
    ("Nora", "Edwin Jones", "Jonah"),
    ("Tobias Amos Edwin Jonah", "Silas Anders Emlyn Davy", "Walter"),
  )
  notebook = all_but_named_lines(first, second)
  tab = open_shop(address: "/?first={first}&second={second}", notebook: notebook)
  known = tab.texts(css("ol span:not(.gap)")).join(" ")
  expect known.contains("{sailor} was not among them.")
  expect known.contains("He is all I have left of {sailor}.")
  recall(tab, [rows[1], rows[3]])
  expect print(tab)[1] == "{second} & {sailor}"
  expect is_told(tab)
}
