// The flames, sparks and steam in the air above the tray.
import browser
import ../rules/fumes { Fume, Kind }
import ../rules/noise { mix, speckle }

// A wisp lasts for `life` ticks, while its radius goes from `born` to `dying`. Speeds are in cells
// a tick.
data Look { color: Text, opacity: F64, life: F64, born: F64, dying: F64, rise: F64, scatter: F64 }

table look_of(kind: Kind) -> Look {
  :fire    => Look { color: "255 132 40", opacity: 0.5, life: 26.0, born: 17.0, dying: 4.0, rise: 2.3, scatter: 0.9 }
  :spark   => Look { color: "255 220 140", opacity: 1.0, life: 34.0, born: 3.0, dying: 1.5, rise: 1.4, scatter: 3.4 }
  :steam   => Look { color: "226 234 240", opacity: 0.3, life: 85.0, born: 14.0, dying: 54.0, rise: 1.1, scatter: 0.9 }
  :glimmer => Look { color: "255 232 176", opacity: 1.0, life: 80.0, born: 3.4, dying: 1.5, rise: 0.3, scatter: 0.3 }
}

const looks: List<Look> = Kind.all.map(look_of)

const most_wisps = 260

type Wisp { kind: Kind, x: F64, y: F64, drift: F64, rise: F64, age: F64 = 0.0 }

pub type Air { wisps: List<Wisp> = [], released: Int = 0 }

pub fn Air.new() -> Air { Air {} }

pub fn Air.release(edit self, fume: Fume) {
  @released += 1
  look = looks[Int(fume.kind)]
  drift = look.scatter * (speckle(@released, 1) - 0.5)
  rise = look.rise + look.scatter * (speckle(@released, 2) - 0.5)
  wisp = Wisp { kind: fume.kind, x: fume.at.x - 14.0 * drift, y: fume.at.y, drift, rise }
  if @wisps.size < most_wisps { @wisps.push(wisp) } else { @wisps[@released % most_wisps] = wisp }
}

pub fn Air.advance(edit self) {
  for edit wisp in @wisps {
    wisp.x += wisp.drift
    wisp.y -= wisp.rise
    wisp.age += 1.0 / looks[Int(wisp.kind)].life
  }

  @wisps.retain(wisp => wisp.age < 1.0)
}

pub fn Air.draw(self, pen: CanvasRenderingContext2D) {
  for wisp in @wisps {
    look = looks[Int(wisp.kind)]
    radius = mix(look.born, look.dying, wisp.age)
    glow = pen.create_radial_gradient(wisp.x, wisp.y, 0, wisp.x, wisp.y, radius)
    glow.add_color_stop(0, "rgb({look.color} / {look.opacity * (1.0 - wisp.age)})")
    glow.add_color_stop(1, "rgb({look.color} / 0)")
    pen.global_composite_operation = if wisp.kind == :steam { :source_over } else { :lighter }
    pen.fill_style = glow
    pen.fill_rect(wisp.x - radius, wisp.y - radius, 2.0 * radius, 2.0 * radius)
  }

  pen.global_composite_operation = :source_over
}
