import ../rules/grid { Point, disc }
import ../rules/ink
import ../rules/lace
import ../rules/rice
import ../rules/samples
import ../rules/tray { Pigment }

fn darkest_part(pixels: [u8], cell: Cell) -> u8 { pixels[4 * cell..4 * cell + 3].min() else 0 }

test "the wash spreads as it blooms, but can never be mistaken for the print" {
  set_time_limit(120s)
  var tray = samples.one_line()
  ink.roll(edit tray, grid.inside)
  print = press.pull(tray)
  sheet = Watercolor(print)
  (wet, dry) = (sheet.front(0.0), sheet.front(1.0))
  var tinted_when_wet = 0, tinted_when_dry = 0
  for cell in 0..area {
    expect (darkest_part(dry, cell) < 150) == print.ink.any(layer => layer[cell] > 0)
    if darkest_part(wet, cell) < 222 { tinted_when_wet += 1 }
    if darkest_part(dry, cell) < 222 { tinted_when_dry += 1 }
  }

  expect tinted_when_dry > 3 * tinted_when_wet
}

type Material = lead | lace | rice

// This is far enough from the middle that a wash can't reach its mirror image.
const spot = Point { x: 290.0, y: 269.0 }
const across_from_spot = Point { x: 477.0, y: 269.0 }

fn inked(material: Material, pigments: [Pigment]) -> Tray {
  var tray = if material == :lead { samples.one_line() } else { Tray(List.filled(area, u16(0))) }
  if material == :lace { lace.lay(edit tray, spot) }
  if material == :rice {
    for tick in 0..20 {
      tray.ticks = tick
      rice.throw(edit tray, spot)
    }
  }

  for pigment in pigments { ink.pour(edit tray, spot, pigment) }

  // Rice would slide out from under its ink.
  if material != :rice { samples.pass(edit tray, 60) }
  tray
}

test "ink that's poured on type, lace or rice is painted as its mirror image, in a paler wash" {
  set_time_limit(120s)
  pigments: List<Pigment> = each([:indigo], [:rose], [:gold], [:indigo, :rose, :gold])
  tray = inked(each(Material.lead, :lace, :rice), pigments)
  pixels = Watercolor(press.pull(tray)).front(1.0)
  var printed = 0, washed = 0
  for y in 0..512 {
    for x in 0..768 {
      (shade, under) = (darkest_part(pixels, y * 768 + x), y * 768 + 767 - x)
      rise = max(Int(tray.lead.depths[under]) - 700, Int(max(tray.lace[under], tray.rice[under])))
      most_ink = tray.ink.map(layer => layer[under]).max() else 0
      if rise >= 170 and most_ink >= 220 {
        expect shade < 150
        printed += 1
      } else if rise == 0 or most_ink == 0 {
        expect shade >= 150
        if shade < 222 { washed += 1 }
      }

      expect shade >= 222 or across_from_spot.distance_to(Point { x: F64(x), y: F64(y) }) < 90.0
    }
  }

  expect printed > 50 and washed > printed
}

// The red, green and blue of the pixels near a place, added up.
fn light_round(pixels: [u8], at: Point) -> List<Int> {
  List.filled_by(3, part => disc(at, 30.0).sum(touch => Int(pixels[4 * touch.cell + part])))
}

// Which of red, green and blue has been dimmed the most near a place, if any has.
fn dimmed(pixels: [u8], plain: [u8], at: Point) -> Int? {
  (now, before) = (light_round(pixels, at), light_round(plain, at))
  [0, 1, 2].filter(part => now[part] < before[part]).max_by(part => before[part] - now[part])
}

test "each pigment prints in its own color, and shows through the back just over its ink" {
  set_time_limit(120s)
  (pigment, absorbed) = each((Pigment.indigo, 0), (Pigment.rose, 1), (Pigment.gold, 2))
  tray = inked(:lead, [pigment])
  (sheet, blank) = (Watercolor(press.pull(tray)), Watercolor(press.pull(inked(:lead, []))))
  (front, plain_front) = (sheet.front(0.0), blank.front(0.0))
  expect dimmed(front, plain_front, across_from_spot) == absorbed
  expect dimmed(front, plain_front, spot) is none

  (back, plain_back) = (sheet.back(tray), blank.back(tray))
  expect dimmed(back, plain_back, spot) == absorbed
  expect dimmed(back, plain_back, across_from_spot) is none
}
