// Makes stencils with the browser's own fonts, so that a name can be in any script.
import browser
import unicode
import ../engine
import ../rules/forme { Forme, Line, Stencil, Word }
import ../rules/grid { Column, width }
import ../rules/invitation { Lines, words_of }

const families =
  `"Iowan Old Style", "Palatino Linotype", Palatino, Georgia, "Liberation Serif", serif`

// A line that would be wider than this is set in smaller type.
const widest_line = 690.0

table face_of(line: Line) -> (Str, F64) {
  :opening  => ("bold", 31.0)
  :headline => ("italic bold", 86.0)
  else      => ("bold", 41.0)
}

pub fn typeset(lines: Lines) -> Forme { Line.all.map(line => fitted(line, lines[Int(line)])) }

// A heavy font, or a name that's mostly emoji, is set smaller until there's metal enough for it.
fn fitted(line: Line, text: Str) -> Stencil {
  var scale = 1.0
  loop {
    attempt = stencil(line, text, scale)
    if not engine.is_too_heavy(attempt) { return attempt }
    scale *= 0.95
  }
}

fn stencil(line: Line, text: Str, scale: F64) -> Stencil {
  rows = line.bottom - line.top
  pen = OffscreenCanvas(width, rows).get_context("2d", will_read_frequently: true)
    else panic("a new canvas has a 2D context")
  (style, size) = face_of(line)
  pen.font = "{style} {size}px {families}"
  largest = size * min(widest_line / pen.measure_text(text).width, 1.0)
  pen.font = "{style} {largest * scale}px {families}"

  var x = (F64(width) - pen.measure_text(text).width) / 2.0
  var words = List<Word>(), edges = List<Column>()
  for word in words_of(text) {
    pen.fill_text(word, x, line.baseline - line.top)
    letters = letter_edges(pen, word, x)
    words.push(Word { text: word, left: letters[0], right: letters[letters.size - 1] })
    edges.extend(letters)
    x += pen.measure_text("{word} ").width
  }

  pixels = pen.get_image_data(0, 0, width, rows).data.list()
  Stencil { line, words, edges, coverage: List.filled_by(width * rows, i => pixels[4 * i + 3]) }
}

fn letter_edges(pen: OffscreenCanvasRenderingContext2D, word: Str, x: F64) -> List<Column> {
  var edges: List<Column> = [nearest_column(x)], so_far = ""
  for letter in unicode.graphemes(word) {
    so_far.add(letter)
    edges.push(nearest_column(x + pen.measure_text(so_far).width))
  }

  edges
}

fn nearest_column(x: F64) -> Column { x.round().to_int_clamped(grid.rim, width - grid.rim) }
