import ./rules/forme { Line }
import ./rules/grid { Point }
import ./rules/samples
import ./rules/tools { Tool }

test "painting only what changed ends in the same picture as painting it all" {
  set_time_limit(120s)
  jobs = ["our day", "lost dog"].map(text => Line.all.map(line => samples.stencil(line, text)))
  var engine = start(jobs, [])
  var screen = paint_all(edit engine).pixels
  for tick in 0..420 {
    tools = if tick < 8 { Tool.all[..] } else { [] }
    _ = advance(edit engine, tools.map(tool => Dab {
      tool,
      at: Point { x: 90.0 + 100.0 * F64(Int(tool)), y: 260.0 },
    }))

    if tick % 3 == 2 and paint_changes(edit engine) is some(strip) {
      offset = 4 * width * (strip.top - grid.rim)
      for i, byte in strip.pixels { screen[offset + i] = byte }
    }
  }

  expect screen == paint_all(edit engine).pixels
}
