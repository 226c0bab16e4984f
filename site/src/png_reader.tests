// Reads just enough of PNG to look at a picture that the page has saved, which a test can't ask
// the browser to do. It trusts the file, and panics at anything that it doesn't know.

// Each pixel is `channels` bytes, which begin with red, green and blue.
pub data Image { width: Int, height: Int, channels: Int, bytes: List<u8> }

pub fn Image.at(self, x: Int, y: Int) -> List<Int> {
  List.filled_by(3, part => Int(@bytes[(y * @width + x) * @channels + part]))
}

pub fn read_png(file: [u8]) -> Image {
  // Eight bits a channel, with or without alpha, and not interlaced.
  require file[1..4] == "PNG".bytes and file[24] == 8 and file[25] is 2 | 6 and file[28] == 0

  var packed = List<u8>(), at = 8
  while at < file.size {
    size = number_at(file, at)
    if file[at + 4..at + 8] == "IDAT".bytes { packed.extend(file[at + 8..at + 8 + size]) }
    at += size + 12
  }

  (width, channels) = (number_at(file, 16), if file[25] == 6 { 4 } else { 3 })
  bytes = unfiltered(inflated(packed[2..]), width * channels, channels)
  Image { width, height: number_at(file, 20), channels, bytes }
}

fn number_at(file: [u8], at: Int) -> Int { Int(file.be32(at) else panic("the file is cut short")) }

fn unfiltered(rows: [u8], stride: Int, channels: Int) -> List<u8> {
  var bytes = List<u8>()
  for row in rows.chunks(stride + 1) {
    for i, difference in row[1..] {
      (at, has_left, has_above) = (bytes.size, i >= channels, bytes.size >= stride)
      left = if has_left { Int(bytes[at - channels]) } else { 0 }
      above = if has_above { Int(bytes[at - stride]) } else { 0 }
      corner = if has_left and has_above { Int(bytes[at - stride - channels]) } else { 0 }
      bytes.push(u8.wrap(predicted(row[0], left, above, corner) + difference))
    }
  }

  bytes
}

fn predicted(filter: u8, left: Int, above: Int, corner: Int) -> Int {
  match filter {
    0 => 0
    1 => left
    2 => above
    3 => (left + above) / 2
    else => [left, above, corner].min_by(it => (left + above - corner - it).abs()) else 0
  }
}

type Bits { bytes: [u8], at: Int = 0 }

fn Bits.next(edit self, count: Int) -> Int {
  var value = 0
  for place in 0..count {
    value += ((Int(@bytes[@at / 8]) >> (@at % 8)) & 1) << place
    @at += 1
  }

  value
}

// A Huffman code, as the symbols of each length from 1 to 15.
type Code = List<List<Int>>

fn code_of(lengths: [Int]) -> Code {
  symbols = List.filled_by(lengths.size, symbol => symbol)
  List.filled_by(15, i => symbols.filter(symbol => lengths[symbol] == i + 1))
}

fn Bits.symbol(edit self, code: Code) -> Int {
  var rank = 0
  for symbols in code {
    rank = 2 * rank + @next(1)
    if rank < symbols.size { return symbols[rank] }
    rank -= symbols.size
  }

  panic("no symbol has this code")
}

// The codes for a block's literals and lengths, and for its distances.
fn Bits.codes(edit self, is_fixed: Bool) -> (Code, Code) {
  if is_fixed {
    fixed = List.filled(144, 8) + List.filled(112, 9) + List.filled(24, 7) + List.filled(8, 8)
    return (code_of(fixed), code_of(List.filled(30, 5)))
  }

  literals = @next(5) + 257
  distances = @next(5) + 1
  order = [16, 17, 18, 0, 8, 7, 9, 6, 10, 5, 11, 4, 12, 3, 13, 2, 14, 1, 15]
  var header = List.filled(19, 0), lengths = List<Int>()
  for i in 0..@next(4) + 4 { header[order[i]] = @next(3) }

  code = code_of(header)
  while lengths.size < literals + distances {
    lengths.append(match @symbol(code) {
      16 => List.filled(3 + @next(2), lengths[lengths.size - 1])
      17 => List.filled(3 + @next(3), 0)
      18 => List.filled(11 + @next(7), 0)
      length => [length]
    })
  }

  (code_of(lengths[..literals]), code_of(lengths[literals..]))
}

// After the first two groups of symbols, each group is followed by one more bit than the last.
fn Bits.widened(edit self, symbol: Int, group: Int) -> Int {
  extra = symbol / group - 1
  if extra <= 0 { symbol } else { ((group + symbol % group) << extra) + @next(extra) }
}

// RFC 1951.
fn inflated(packed: [u8]) -> List<u8> {
  var bits = Bits { bytes: packed }, bytes = List<u8>()
  loop {
    is_last = bits.next(1) == 1
    kind = bits.next(2)
    if kind == 0 {
      bits.at = bits.at.round_up(8)
      for _ in 0..bits.next(32) % 65_536 { bytes.push(u8(bits.next(8))) }
    } else {
      bits.unpack_block(edit bytes, kind == 1)
    }

    if is_last { return bytes }
  }
}

fn Bits.unpack_block(edit self, edit bytes: List<u8>, is_fixed: Bool) {
  (literals, distances) = @codes(is_fixed)
  loop {
    symbol = @symbol(literals)
    if symbol == 256 { return }
    if symbol < 256 {
      bytes.push(u8(symbol))
      continue
    }

    length = if symbol == 285 { 258 } else { 3 + @widened(symbol - 257, 4) }
    distance = 1 + @widened(@symbol(distances), 2)
    for _ in 0..length { bytes.push(bytes[bytes.size - distance]) }
  }
}
