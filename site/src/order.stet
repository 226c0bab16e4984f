// The invitation that's in the tray. It's kept in the page's address, so a link shares it.
import router
import time { Date }
import ./consent { Consent }
import ./rules/invitation { Day, Invitation, Seed, name_from }

// Whatever is missing from the address, or wrong there, comes from this.
const sample = Invitation {
  first: "Nora",
  second: "Elias",
  date: Date { year: 2027, month: 6, day: 12 },
  seed: 7,
}

pub var couple = from_address()

// Stands for the pair of names and the seed. A name never has a line break in it.
pub live past = "{@couple.seed}\n{@couple.first}\n{@couple.second}"

// How many times the type has been set, since setting the same words again also starts afresh.
pub var castings = 0

fn from_address() -> Invitation {
  Invitation {
    first: name_from(router.query("first") else "") else sample.first,
    second: name_from(router.query("second") else "") else sample.second,
    date: day_from(router.query("date") else "") else sample.date,
    seed: seed_from(router.query("seed") else "") else sample.seed,
  }
}

fn day_from(text: Str) -> Day? { Day.of(try Date.parse(text)) }
fn seed_from(text: Str) -> Seed? { Seed.of(try text.to_int()) }

pub fn set_type(it: Invitation, take _: Consent) {
  @couple = it
  @castings += 1
  date: Text = "{it.date}"
  router.replace("?first={it.first}&second={it.second}&date={date}&seed={it.seed}")
}
