// Things that the tests of several rules start from.
import time { Date }
import ./invitation { Invitation, Seed }

pub fn invitation(seed: Seed) -> Invitation {
  Invitation { first: "Nora", second: "Elias", date: Date { year: 2027, month: 6, day: 12 }, seed }
}
