// Weighs the lead in the tray, cell by cell, and says where it has got to.
import ./grid { area }
import ./tray { Tray }

const units_a_gram = 50_000

// In grams.
pub data Weights { yours: Int = 0, recalled: Int = 0, loose: Int = 0 }

pub fn Weights.total(self) -> Int { @yours + @recalled + @loose }

pub fn weigh(tray: Tray) -> Weights {
  claim result.yours + result.recalled + result.loose == tray.lead.weight / units_a_gram

  var yours = 0, recalled = 0, total = 0
  for cell, depth in tray.lead.depths {
    invariant total == tray.lead.depths[..cell].sum(it => Int(it))

    total += depth
    if tray.tempers[cell] == :cast { yours += depth }
    if tray.tempers[cell] == :recalled { recalled += depth }
  }

  // Rounding the running totals, and not each part, loses no gram between the parts.
  in_words = (yours + recalled) / units_a_gram
  Weights {
    yours: yours / units_a_gram,
    recalled: in_words - yours / units_a_gram,
    loose: total / units_a_gram - in_words,
  }
}

test "each temper is weighed in its own pan" {
  // Every hundred cells weigh a gram.
  var tray = Tray(List.filled(area, u16(500)))
  tray.tempers[0..700].fill(:recalled)
  tray.tempers[700..900].fill(:loose)
  tray.tempers[900..1000].fill(:quenched)
  expect weigh(tray) == Weights { yours: 3922, recalled: 7, loose: 3 }
}
