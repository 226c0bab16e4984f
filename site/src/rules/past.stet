// The five jobs that the metal printed before this one, which add up to one story. The seed chooses
// who is in it, and where and when it happens.
import random
import unicode
import ./invitation { Invitation, Lines, Seed }

// `chapter` is the job's place in the story, from 1 for the earliest.
pub data Job { chapter: Int, lines: Lines }

data Particulars {
  is_about_first: Bool,
  sailor: Int,
  ship: Text,
  rocks: Text,
  saved: Text,
  dog: Text,
  coat: Text,
  breed: Text,
  home: Text,
  town: Text,
  year: Int,
}

const sailors: List<Text> = ["Tobias", "Amos", "Edwin", "Jonah", "Silas", "Anders", "Emlyn", "Davy"]
const last_resort: Text = "Walter"
const ships: List<Text> = ["Petrel", "Linnet", "Patience", "Curlew", "Halcyon", "Merrow", "Plover"]
const reefs: List<Text> = ["Gannet Rock", "the Sisters", "Black Ledge", "the Anvil", "Widow Bank"]
const numbers: List<Text> = ["Four", "Five", "Six", "Seven", "Nine"]
const dogs: List<Text> = ["Bosun", "Pilot", "Biscuit", "Tar", "Moss", "Farthing", "Skipper"]
const coats: List<Text> = ["Grey", "Brown", "Black", "Sandy"]
const breeds: List<Text> = ["Lurcher", "Collie", "Terrier", "Spaniel"]
const homes: List<Text> = ["bakery", "net loft", "old mill", "dairy", "school"]
const towns: List<Text> = ["SKERRY", "NORTHWICK", "SALTNESS", "FARHOLM", "COLDHAVEN"]

// It's given nothing but the seed, so nothing else can change what it chooses.
fn particulars_of(seed: Seed) -> Particulars {
  var dice = random.new(seed)
  Particulars {
    is_about_first: dice.below(2) == 0,
    sailor: dice.below(sailors.size),
    ship: ships[dice.below(ships.size)],
    rocks: reefs[dice.below(reefs.size)],
    saved: numbers[dice.below(numbers.size)],
    dog: dogs[dice.below(dogs.size)],
    coat: coats[dice.below(coats.size)],
    breed: breeds[dice.below(breeds.size)],
    home: homes[dice.below(homes.size)],
    town: towns[dice.below(towns.size)],
    year: dice.between(1851, 1899),
  }
}

// The old invitation shares just one name with the new one, so the sailor can't have any part of
// either.
fn sailor_name(chosen: Int, couple: Invitation) -> Text {
  claim not has_name(couple, result)
  claim sailors.has(result) or result == last_resort and sailors.all(name => has_name(couple, name))
  claim if 0 <= chosen < sailors.size and not has_name(couple, sailors[chosen]) {
    result == sailors[chosen]
  }

  taken = word_keys(couple.first) + word_keys(couple.second)
  in_turn = sailors[chosen..] + sailors[..chosen] + [last_resort]
  in_turn.first_where(name => not taken.has(unicode.name_key(name)))
    else panic("two names have no room for all of these")
}

// The words of a name, in the form in which they're compared. They end at spaces and hyphens.
fn word_keys(name: Str) -> List<Text> {
  words = unicode.words(name).flat_map(word => unicode.split_where(word, is_hyphen))
  words.map(word => unicode.name_key(word))
}

fn is_hyphen(letter: Char) -> Bool {
  letter is '-' | '\u{2010}' | '\u{2011}' | '\u{fe63}' | '\u{ff0d}'
}

// The jobs are in the order in which the metal recalls them, which isn't the order of the story.
pub fn jobs_before(couple: Invitation) -> List<Job> {
  claim result.map(job => job.chapter) == [2, 3, 1, 4, 5]

  // The old invitation is for one of the couple, and a sailor whose name is no word of theirs.
  claim any name in sailors + [last_resort] {
    spec headline = result[2].lines[1]
    not has_name(couple, name)
      and (headline == "{couple.first} & {name}" or headline == "{couple.second} & {name}")
  }

  it = particulars_of(couple.seed)
  namesake = if it.is_about_first { couple.first } else { couple.second }
  sailor = sailor_name(it.sailor, couple)
  [
    Job { chapter: 2, lines: it.wreck(sailor) },
    Job { chapter: 3, lines: it.lost_dog(sailor) },
    Job { chapter: 1, lines: it.betrothal(namesake, sailor) },
    Job { chapter: 4, lines: it.stranger() },
    Job { chapter: 5, lines: it.anniversary(namesake) },
  ]
}

fn Particulars.betrothal(self, namesake: Str, sailor: Str) -> Lines {
  [
    "WITH GREAT JOY, OCTOBER {@year}",
    "{namesake} & {sailor}",
    "will marry on the first Sunday",
    "after the {@ship} comes home.",
    "Supper follows at the {@home}.",
  ]
}

fn Particulars.wreck(self, sailor: Str) -> Lines {
  [
    "NOTICE, NOVEMBER {@year}",
    "Loss of the {@ship}",
    "on {@rocks}, in sight of home.",
    "{@saved} hands were brought ashore.",
    "{sailor} was not among them.",
  ]
}

fn Particulars.lost_dog(self, sailor: Str) -> Lines {
  [
    "STRAYED, JANUARY {@year + 1}",
    "A {@coat} {@breed}",
    "called {@dog}, seen going north.",
    "He is all I have left of {sailor}.",
    "Please send word to the {@home}.",
  ]
}

fn Particulars.stranger(self) -> Lines {
  [
    "AT {@town}, MARCH {@year + 1}",
    "Who Knows Him?",
    "The sea left us a man with no name.",
    "Now a {@coat.lower_ascii()} {@breed.lower_ascii()} has come,",
    "and will not leave his door.",
  ]
}

fn Particulars.anniversary(self, namesake: Str) -> Lines {
  [
    "AT THE {@home.upper_ascii()}, JUNE {@year + 51}",
    "Fifty Years Wed",
    "He never did remember asking,",
    "so he asked {namesake} again.",
    "Every dog since has been {@dog}.",
  ]
}

// Whether it's a whole word of either of their names.
spec fn has_name(couple: Invitation, name: Str) -> Bool {
  key = unicode.name_key(name)
  word_keys(couple.first).has(key) or word_keys(couple.second).has(key)
}

pub proof fn same_names_and_seed_hide_the_same_past(one: Invitation, other: Invitation) {
  require one.seed == other.seed and one.first == other.first and one.second == other.second

  claim jobs_before(one) == jobs_before(other)
}

// Another couple finds the same words, but for the two lines that have one of their own names, and
// two more if the sailor had to give up his.
pub proof fn same_seed_hides_the_same_past(one: Invitation, other: Invitation) {
  require one.seed == other.seed

  spec sailor = sailors[particulars_of(one.seed).sailor]
  spec is_renamed = has_name(one, sailor) or has_name(other, sailor)
  claim if jobs_before(one) returns ours and jobs_before(other) returns theirs {
    every job in 0..5 {
      every line in 0..5 {
        spec names_couple = (job, line) is (2, 1) | (4, 3)
        spec names_sailor = (job, line) is (0, 4) | (1, 3)
        spec is_same = ours[job].lines[line] == theirs[job].lines[line]
        is_same or names_couple or names_sailor and is_renamed
      }
    }
  }
}
