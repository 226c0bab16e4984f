import codec
import sha256 { sha256 }
import ./samples

fn story(couple: Invitation) -> List<Text> {
  jobs_before(couple).sorted_by(job => job.chapter).map(job => job.lines.join(" / "))
}

// A link that someone has shared depends on this never changing.
test "seed 7 hides this past" {
  jobs = jobs_before(samples.invitation(7))
  expect jobs.map(job => (job.chapter, job.lines[0], job.lines[1])) == [
    (2, "NOTICE, NOVEMBER 1877", "Loss of the Merrow"),
    (3, "STRAYED, JANUARY 1878", "A Grey Lurcher"),
    (1, "WITH GREAT JOY, OCTOBER 1877", "Elias & Edwin"),
    (4, "AT SKERRY, MARCH 1878", "Who Knows Him?"),
    (5, "AT THE OLD MILL, JUNE 1928", "Fifty Years Wed"),
  ]

  // The jobs agree about the ship, the sailor and the dog.
  expect jobs[2].lines[3] == "after the Merrow comes home."
  expect jobs[0].lines[4] == "Edwin was not among them."
  expect jobs[1].lines[2] == "called Skipper, seen going north."
  expect jobs[3].lines[3] == "Now a grey lurcher has come,"
  expect jobs[4].lines[3..] == ["so he asked Elias again.", "Every dog since has been Skipper."]
}

// The claims compare two calls of one program. This catches a new version that tells any seed's
// story differently, as it would if a ship were added to the list.
test "every word of every seed's past is as it was when links were first shared" {
  stories = List.filled_by(9999, i => story(samples.invitation(i + 1)).join("\n"))
  expect codec.hex(sha256(stories.join("\n")))
    == "093f18e0c50668bdeb40de3438936736fca3ba6d8229729e0b7ce8548a726ccc"
}

// names.tests plays this seed, to show that there's metal enough.
test "no seed has a longer past than 8328" {
  sizes = List.filled_by(9999, i => story(samples.invitation(i + 1)).sum(job => job.size))
  expect sizes.max() == sizes[8327]
}

fn old_headline(first: invitation.Name, second: invitation.Name, seed: Seed) -> Text {
  jobs_before(Invitation { ..samples.invitation(seed), first, second })[2].lines[1]
}

// A sailor whose name is taken has the next one that's free.
test old_headline {
  "Nora", "Elias", 7           => "Elias & Edwin"
  "EDWIN", "Elias", 7          => "Elias & Jonah"
  "Jonah", "Edwin", 7          => "Edwin & Silas"
  "Nora", "Edwin Jones", 7     => "Edwin Jones & Jonah"
  "JONAH-Lee", "Mary Edwin", 7 => "Mary Edwin & Silas"
  "Edwina", "Elias", 7         => "Elias & Edwin"
}

test "a sailor who gives up his name has the new one all through the story" {
  (first, second, sailor): (invitation.Name, invitation.Name, Text) = each(
    ("Nora", "Edwin Jones", "Jonah"),
    ("Tobias Amos Edwin Jonah", "Silas Anders Emlyn Davy", "Walter"),
  )
  jobs = jobs_before(Invitation { ..samples.invitation(7), first, second })
  expect jobs[2].lines[1] == "{second} & {sailor}"
  expect jobs[0].lines[4] == "{sailor} was not among them."
  expect jobs[1].lines[3] == "He is all I have left of {sailor}."
}

test "the same seed hides the same past from another couple, but for the name" (
  seed: Seed,
  date: invitation.Day,
) {
  theirs = story(Invitation { first: "Xia", second: "Yusuf", date, seed })
  renamed = theirs.map(job => job.replace("Xia", "Nora").replace("Yusuf", "Elias"))
  expect renamed == story(samples.invitation(seed))
}

test "other seeds hide other pasts" {
  stories = List.filled_by(50, i => story(samples.invitation(i + 1)))
  expect Set.of(stories).size == 50
}

test "the old invitation shares just one name, even if the couple have sailors' names" (
  seed: Seed,
) {
  couple = Invitation { ..samples.invitation(seed), first: "amos", second: "Edwin" }
  names = jobs_before(couple)[2].lines[1].lower_ascii()
  expect names.words().list().count(name => name == "amos" or name == "edwin") == 1
}

// Else a couple could leave the sailor with no name at all. One gap comes free, between the names.
test "two names are too short to hold all of the sailors' and the last resort" {
  expect (sailors + [last_resort]).join(" ").size - 1 > 2 * invitation.longest_name
}

const in_turn: List<Text> = ["Tobias", "Amos", "Edwin", "Jonah", "Silas", "Anders", "Emlyn", "Davy"]

// Returns a name of as many drawn words as will fit, and adds the sailors in it to `taken`.
fn draw_name(edit dice: random.Rng, edit taken: Set<Text>) -> invitation.Name {
  joints: List<Text> = [" ", "-", " - ", "\u{a0}", "\u{2010}", "\u{2011}", "\u{fe63}", "\u{ff0d}"]
  var name: invitation.Name = "Jo"
  for count in 0..6 {
    sailor = in_turn[dice.below(8)]
    spellings = [sailor, sailor.upper_ascii(), sailor.lower_ascii()]
    lookalikes = ["{sailor}a", "Mc{sailor}", "O'{sailor}", "{sailor[..3]}"]
    is_his = dice.below(3) > 0
    word = if is_his { spellings[dice.below(3)] } else { lookalikes[dice.below(4)] }
    longer = if count == 0 { word } else { name + joints[dice.below(joints.size)] + word }
    name = invitation.Name.of(longer) else break
    if is_his { taken.add(sailor) }
  }

  name
}

test "the sailor has the next name that's no word of the couple's, and nothing else changes" (
  seed: Seed,
  draw: u32,
) {
  var dice = random.new(draw), taken = Set<Text>()
  first = draw_name(edit dice, edit taken)
  second = draw_name(edit dice, edit taken)
  usual = jobs_before(samples.invitation(seed))
  own_name = usual[0].lines[4].cut(' ').0
  start = in_turn.find_where(name => name == own_name) else panic("he's on the list")
  free = List.filled_by(8, i => in_turn[(start + i) % 8]).filter(name => not taken.has(name))
  sailor = free.first() else "Walter"

  wanted = story(samples.invitation(seed))
    .map(job => job.replace(own_name, sailor).replace("Nora", first).replace("Elias", second))
  expect story(Invitation { ..samples.invitation(seed), first, second }) == wanted
}
