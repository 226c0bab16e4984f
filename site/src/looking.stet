// The hung proof that's being looked at, if one is.
import ./drying
import ./rules/drying_line { Label }

var chosen: Label? = none

// Its place on the line, from 0 for the newest.
pub live place = if @chosen is some(label) { drying.line.place_for(label) } else { none }

pub fn open(label: Label) { @chosen = label }
pub fn close() { @chosen = none }

// There's nothing past either end, so the view stays where it is.
pub fn turn_by(steps: Int) {
  from = @place else return
  if drying.line.proofs.get(from + steps) is some(hung) { open(hung.label) }
}

// Otherwise the next proof to be hung would open by itself.
task close_when_none_is_left {
  run while @chosen is not none and drying.line.proofs.is_empty()

  close()
}

// The focus goes back to what opened the view, but that may have gone with its proof.
task catch_focus {
  loop {
    await until @chosen is not none
    await until @chosen is none
    await next_draw()
    if Window.find(":focus", "").is_empty() { Window.focus("drying") }
  }
}
