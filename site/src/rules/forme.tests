import ./lead { paper_high }
import ./samples

test "type is cast backwards, and only the letters stand high enough to print" {
  stencil = samples.stencil(:third, "ask the pleasure")
  (depths, mould) = (cast([stencil]), stencil.recalled_depths())
  for y in 230..306 {
    for x in 0..768 {
      is_letter = stencil.coverage[(y - 230) * 768 + 767 - x] > 0
      expect (depths[y * 768 + x] > paper_high) == is_letter
      expect (mould[(y - 230) * 768 + x] > paper_high) == is_letter
    }
  }
}

test "a short line is filled out with blanks, and its first block is on the right" {
  blocks = samples.stencil(:third, "Al").blocks()
  expect blocks.size == 22
  expect blocks[0] == Patch { left: 670, top: 244, right: 700, bottom: 294 }
  expect blocks[10] == Patch { left: 384, top: 244, right: 400, bottom: 294 }
}

test "plots meet between the words, and reach the walls" {
  stencil = samples.stencil(:third, "a lost dog")
  sides = List.filled_by(3, i => (stencil.plot(i).left, stencil.plot(i).right))
  expect sides == [(440, 752), (360, 440), (16, 360)]
}

// A line that has one solid letter, which is 20 cells tall.
fn bar(length: u16) -> Stencil {
  var stencil = samples.stencil(:third, " ")
  for cell in (Patch { left: 100, top: 259, right: 100 + length, bottom: 279 }).cells() {
    stencil.coverage[Line.third.offset_of(cell)] = 255
  }

  stencil
}

test "a line that isn't too heavy needs less metal than even a blank one is cast with" {
  blank = cast([samples.stencil(:third, " ")]).sum(depth => Int(depth))
  for length in 20..=560 by 20 {
    letters = bar(u16(length)).recalled_depths().filter(depth => depth > pool_high)
    needed = letters.sum(depth => Int(depth))
    expect if bar(u16(length)).is_too_heavy() { needed * 10 > blank * 9 } else { needed < blank }
  }
}
