// Reads a PNG of the kind that a canvas writes, so that tests can look inside a download. A test
// runs outside the browser, and can't have that decode it.
import test_tabs { TestColor }
import cursor/low_bits { Reader }

pub type Picture { pub readonly width: Int, pub readonly height: Int, rgba: List<u8> }

pub fn Picture.color_at(self, x: Int, y: Int) -> TestColor {
  at = 4 * (y * @width + x)
  TestColor { r: @rgba[at], g: @rgba[at + 1], b: @rgba[at + 2], a: @rgba[at + 3] }
}

pub fn read_png(file: [u8]) -> Picture {
  // That's 8 bits each of red, green, blue and alpha, with no interlacing.
  expect file[24..29] == [8, 6, 0, 0, 0]
  var packed = List<u8>(), at = 8
  while file.be32(at) is some(size) {
    if file[at + 4..at + 8] == "IDAT".bytes { packed.extend(file[at + 8..at + 8 + size]) }
    at += Int(size) + 12
  }

  (width, height) = (file.be32(16) else 0, file.be32(20) else 0)
  Picture { width, height, rgba: unfiltered(inflated(packed[2..]), 4 * Int(width)) }
}

// Each row begins with a byte that says how its values were predicted from their neighbors.
fn unfiltered(rows: [u8], row_size: Int) -> List<u8> {
  var values = List<u8>()
  for y, row in rows.chunks(row_size + 1) {
    for x, difference in row[1..] {
      at = values.size
      left = if x >= 4 { Int(values[at - 4]) } else { 0 }
      up = if y > 0 { Int(values[at - row_size]) } else { 0 }
      corner = if x >= 4 and y > 0 { Int(values[at - row_size - 4]) } else { 0 }
      predicted = match row[0] {
        0 => 0
        1 => left
        2 => up
        3 => (left + up) / 2
        else => [left, up, corner].min_by(it => (left + up - corner - it).abs()) else 0
      }

      values.push(u8.wrap(predicted + difference))
    }
  }

  values
}

// The rest is DEFLATE, as in RFC 1951.
type Code { count_by_length: List<Int>, symbols: List<Int> }

fn Code.new(lengths: [Int]) -> Code {
  used = List.filled_by(lengths.size, symbol => symbol).filter(symbol => lengths[symbol] > 0)
  Code {
    count_by_length: List.filled_by(16, length => lengths.count(it => it == length)),
    symbols: used.sorted_by(symbol => lengths[symbol]),
  }
}

fn Code.next(self, edit bits: Reader) -> Int {
  var offset = 0, first = 0
  for count in @count_by_length[1..] {
    offset = 2 * offset + bits.unsigned(1)
    if offset < count { return @symbols[first + offset] }
    offset -= count
    first += count
  }

  panic("no symbol has this code")
}

fn read_codes(edit bits: Reader) -> (Code, Code) {
  (literal_count, distance_count) = (257 + bits.unsigned(5), 1 + bits.unsigned(5))
  order = [16, 17, 18, 0, 8, 7, 9, 6, 10, 5, 11, 4, 12, 3, 13, 2, 14, 1, 15]
  var lengths = List.filled(order.size, 0)
  for symbol in order[..4 + bits.unsigned(4)] { lengths[symbol] = bits.unsigned(3) }
  length_code = Code(lengths)

  lengths = []
  while lengths.size < literal_count + distance_count {
    match length_code.next(edit bits) {
      16 => lengths.grow_by(3 + bits.unsigned(2), lengths[lengths.size - 1])
      17 => lengths.grow_by(3 + bits.unsigned(3), 0)
      18 => lengths.grow_by(11 + bits.unsigned(7), 0)
      length => lengths.push(length)
    }
  }

  (Code(lengths[..literal_count]), Code(lengths[literal_count..]))
}

fn fixed_codes() -> (Code, Code) {
  lengths = List.filled(144, 8) + List.filled(112, 9) + List.filled(24, 7) + List.filled(8, 8)
  (Code(lengths), Code(List.filled(30, 5)))
}

// Lengths and distances come in groups of symbols, and each group takes one more bit than the last.
fn read_amount(edit bits: Reader, symbol: Int, group_size: Int) -> Int {
  extra = symbol / group_size - 1
  if extra <= 0 { return symbol }
  ((group_size + symbol % group_size) << extra) + bits.unsigned(extra)
}

fn inflated(packed: [u8]) -> List<u8> {
  var bits = low_bits.reader(packed), out = List<u8>(), is_last = false
  while not is_last {
    is_last = bits.unsigned(1) == 1
    kind = bits.unsigned(2)
    if kind == 0 {
      _ = bits.align()
      for _ in 0..bits.unsigned(32) % 65536 { out.push(u8(bits.unsigned(8))) }
      continue
    }

    (literals, distances) = if kind == 1 { fixed_codes() } else { read_codes(edit bits) }
    loop {
      match literals.next(edit bits) {
        256 => break
        byte if byte < 256 => out.push(u8(byte))
        symbol => {
          length = if symbol == 285 { 258 } else { 3 + read_amount(edit bits, symbol - 257, 4) }
          distance_symbol = distances.next(edit bits)
          distance = 1 + read_amount(edit bits, distance_symbol, 2)
          for _ in 0..length { out.push(out[out.size - distance]) }
        }
      }
    }
  }

  out
}
