// Reads the PNG that the page saves, so that a test can look at its pixels.
import test_tabs { TestColor }
import cursor/low_bits { Reader }

// `bytes` has four for each pixel, row by row.
pub data Picture { width: Int, height: Int, bytes: List<u8> }

pub fn Picture.at(self, x: Int, y: Int) -> TestColor {
  [r, g, b, a, ..] = @bytes[(4 * (y * @width + x))..] else panic("it's outside the picture")
  TestColor { r, g, b, a }
}

pub fn read(file: [u8]) -> Picture {
  // It has eight bits for each of red, green, blue and alpha, and isn't interlaced.
  expect file[1..].starts_with("PNG") and file[24..29] == [8, 6, 0, 0, 0]
  var packed = List<u8>(), at = 8
  while at < file.size {
    size = number_at(file, at)
    if file[(at + 4)..].starts_with("IDAT") { packed.extend(file[(at + 8)..(at + 8 + size)]) }
    at += size + 12
  }

  (width, height) = (number_at(file, 16), number_at(file, 20))
  Picture { width, height, bytes: unfilter(inflate(packed[2..]), 4 * width) }
}

fn number_at(file: [u8], at: Int) -> Int { file.be32(at) else panic("the file is cut short") }

// Each row's first byte says how the others were predicted from those to the left and above.
fn unfilter(rows: [u8], row_size: Int) -> List<u8> {
  var bytes = List<u8>()
  for row in rows.chunks(row_size + 1) {
    has_above = not bytes.is_empty()
    for x, difference in row[1..] {
      at = bytes.size
      left: Int = if x >= 4 { bytes[at - 4] } else { 0 }
      above: Int = if has_above { bytes[at - row_size] } else { 0 }
      corner: Int = if has_above and x >= 4 { bytes[at - row_size - 4] } else { 0 }
      bytes.push(u8.wrap(difference + predict(row[0], left, above, corner)))
    }
  }

  bytes
}

fn predict(filter: u8, left: Int, above: Int, corner: Int) -> Int {
  match filter {
    0 => 0
    1 => left
    2 => above
    3 => (left + above) / 2
    else => [left, above, corner].min_by(near => (left + above - corner - near).abs()) else 0
  }
}

// ## DEFLATE, as in RFC 1951

fn inflate(packed: [u8]) -> List<u8> {
  var bits = low_bits.reader(packed), out = List<u8>()
  loop {
    is_last = bits.unsigned(1) == 1
    match bits.unsigned(2) {
      0 => {
        _ = bits.align()
        for _ in 0..(bits.unsigned(32) & 0xffff) { out.push(u8(bits.unsigned(8))) }
      }
      1 => unpack(edit bits, edit out, Code(List.filled_by(288, fixed_length)), Code([5; 30]))
      else => {
        (literals, distances) = read_codes(edit bits)
        unpack(edit bits, edit out, literals, distances)
      }
    }

    if is_last { return out }
  }
}

table fixed_length(symbol: Int) -> Int {
  144..=255 => 9
  256..=279 => 7
  else      => 8
}

fn read_codes(edit bits: Reader) -> (Code, Code) {
  (literals, distances) = (bits.unsigned(5) + 257, bits.unsigned(5) + 1)
  order = [16, 17, 18, 0, 8, 7, 9, 6, 10, 5, 11, 4, 12, 3, 13, 2, 14, 1, 15]
  var short_lengths = [0; 19]
  for symbol in order[..(bits.unsigned(4) + 4)] { short_lengths[symbol] = bits.unsigned(3) }

  code = Code(short_lengths)
  var lengths = List<Int>()
  while lengths.size < literals + distances {
    match code.read(edit bits) {
      16 => lengths.grow_by(3 + bits.unsigned(2), lengths[lengths.size - 1])
      17 => lengths.grow_by(3 + bits.unsigned(3), 0)
      18 => lengths.grow_by(11 + bits.unsigned(7), 0)
      length => lengths.push(length)
    }
  }

  (Code(lengths[..literals]), Code(lengths[literals..]))
}

fn unpack(edit bits: Reader, edit out: List<u8>, literals: Code, distances: Code) {
  loop {
    symbol = literals.read(edit bits)
    if symbol == 256 { return }
    if symbol < 256 {
      out.push(u8(symbol))
      continue
    }

    length = if symbol == 285 { 258 } else { 3 + read_amount(edit bits, symbol - 257, 4) }
    distance = 1 + read_amount(edit bits, distances.read(edit bits), 2)
    for _ in 0..length { out.push(out[out.size - distance]) }
  }
}

// Each group of symbols has one more extra bit than the last.
fn read_amount(edit bits: Reader, symbol: Int, group: Int) -> Int {
  extra = symbol / group - 1
  if extra < 1 { symbol } else { ((group + symbol % group) << extra) + bits.unsigned(extra) }
}

// A Huffman code, as the symbols that have each length from 1 up.
type Code { by_length: List<List<Int>> }

fn Code.new(lengths: [Int]) -> Code {
  var by_length = List.filled(15, List<Int>())
  for symbol, length in lengths {
    if length > 0 { by_length[length - 1].push(symbol) }
  }

  Code { by_length }
}

fn Code.read(self, edit bits: Reader) -> Int {
  var rank = 0
  for symbols in @by_length {
    rank = 2 * rank + bits.unsigned(1)
    if rank < symbols.size { return symbols[rank] }
    rank -= symbols.size
  }

  panic("no symbol has that code")
}
