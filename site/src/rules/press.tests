import ./grid { Patch, cell_at, inside }
import ./ink
import ./samples { legible_on, one_line }

test "inked type prints the line the right way round" {
  var tray = one_line()
  ink.roll(edit tray, inside)
  (paper, stencil) = (pull(tray), samples.stencil(:third, "ask the pleasure"))
  for offset, coverage in stencil.coverage {
    expect paper.ink.any(layer => layer[cell_at(0, 230) + offset] > 0) == (coverage > 0)
  }

  expect legible_on(paper, "ask the pleasure") == ["ask", "the", "pleasure"]
  expect legible_on(paper, "ask for pleasure") == ["ask", "pleasure"]
}

test "dry type prints nothing" {
  expect pull(one_line()).ink.all(layer => layer.all(amount => amount == 0))
}

test "inking the left of the tray prints the end of the line" {
  var tray = one_line()
  ink.roll(edit tray, Patch { ..inside, right: 384 })
  expect legible_on(pull(tray), "ask the pleasure") == ["pleasure"]
}

test "no word can be read in a solid blot" {
  var tray = Tray(List.filled(area, u16(1000)))
  ink.roll(edit tray, inside)
  expect legible_on(pull(tray), "ask the pleasure") == []
}

test "a long word that has lost one letter isn't read" {
  var tray = one_line()
  ink.roll(edit tray, Patch { ..inside, left: 272 })
  expect legible_on(pull(tray), "ask the pleasure") == ["ask", "the"]
}

test "one faint mark, or another color, is enough to change a proof's digest" {
  var tray = samples.one_line(), rose = samples.one_line()
  ink.roll(edit tray, inside, carried: :gold)
  ink.roll(edit rose, inside, carried: :rose)
  first = pull(tray).digest()
  expect pull(rose).digest() != first

  // Ink that doesn't print makes no difference.
  tray.ink[2][grid.cell_at(384, 470)] = 1
  expect pull(tray).digest() == first
  tray.lace[grid.cell_at(384, 470)] = 1
  expect pull(tray).digest() != first
}
