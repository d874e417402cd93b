// Just enough of PNG and DEFLATE (RFC 1951) for a test to look inside a photo that was saved.
import test_tabs { TestColor }

pub data Png { width: Int, height: Int, channels: Int, bytes: List<u8> }

pub fn read_png(file: [u8]) -> Png {
  expect file[1..4] == "PNG".bytes
  (width, height) = (Int(file.load_be32(16)), Int(file.load_be32(20)))
  channels = if file[25] == 6 { 4 } else { 3 }
  var packed = List<u8>(), at = 8
  while at < file.size {
    length = Int(file.load_be32(at))
    if file[at + 4..at + 8] == "IDAT".bytes { packed.extend(file[at + 8..at + 8 + length]) }
    at += length + 12
  }

  Png {
    width,
    height,
    channels,
    bytes: unfiltered(inflated(packed[2..]), width * channels, channels),
  }
}

pub fn Png.color_at(self, x: Int, y: Int) -> TestColor {
  pixel = @bytes[(y * @width + x) * @channels..]
  TestColor {
    r: pixel[0],
    g: pixel[1],
    b: pixel[2],
    a: if @channels == 4 { pixel[3] } else { 255 },
  }
}

fn unfiltered(rows: [u8], stride: Int, channels: Int) -> List<u8> {
  var out = List<u8>()
  for row in rows.chunks(stride + 1) {
    for i in 0..stride {
      (has_left, has_up) = (i >= channels, out.size >= stride)
      left = if has_left { Int(out[out.size - channels]) } else { 0 }
      up = if has_up { Int(out[out.size - stride]) } else { 0 }
      corner = if has_left and has_up { Int(out[out.size - stride - channels]) } else { 0 }
      paeth = [left, up, corner].min_by(near => (left + up - corner - near).abs()) else 0
      out.push(u8.wrap(row[i + 1] + [0, left, up, (left + up) / 2, paeth][row[0]]))
    }
  }

  out
}

type Bits { bytes: [u8], at: Int = 0 }

fn Bits.next(edit self, count: Int) -> Int {
  var value = 0
  for i in 0..count {
    value |= Int((@bytes[@at / 8] >> (@at % 8)) & 1) << i
    @at += 1
  }

  value
}

// A Huffman code: its symbols in order, and how many there are of each length.
data Code { counts: List<Int>, symbols: List<Int> }

fn code_of(lengths: [Int]) -> Code {
  used = List.filled_by(lengths.size, i => i).filter(symbol => lengths[symbol] > 0)
  counts = List.filled_by(16, length => Int(lengths.count(other => other == length)))
  Code { counts, symbols: used.sorted_by(symbol => lengths[symbol]) }
}

fn Bits.symbol(edit self, code: Code) -> Int {
  var offset = 0, skipped = 0
  for count in code.counts[1..] {
    offset = offset * 2 + @next(1)
    if offset < count { return code.symbols[skipped + offset] }
    offset -= count
    skipped += count
  }

  panic("no symbol has this code")
}

const length_order = [16, 17, 18, 0, 8, 7, 9, 6, 10, 5, 11, 4, 12, 3, 13, 2, 14, 1, 15]

// The codes for a block's literals and lengths, and for its distances.
fn Bits.codes(edit self, kind: Int) -> (Code, Code) {
  if kind == 1 {
    fixed = List.filled(144, 8) + List.filled(112, 9) + List.filled(24, 7) + List.filled(8, 8)
    return (code_of(fixed), code_of(List.filled(30, 5)))
  }

  literals = @next(5) + 257
  distances = @next(5) + 1
  var header = List.filled(19, 0), lengths = List<Int>()
  for i in 0..@next(4) + 4 { header[length_order[i]] = @next(3) }
  header_code = code_of(header)
  while lengths.size < literals + distances {
    match @symbol(header_code) {
      16 => lengths.grow_by(3 + @next(2), lengths[lengths.size - 1])
      17 => lengths.grow_by(3 + @next(3), 0)
      18 => lengths.grow_by(11 + @next(7), 0)
      length => lengths.push(length)
    }
  }

  (code_of(lengths[..literals]), code_of(lengths[literals..]))
}

// A length or a distance, whose symbols come in groups that each cover twice the last one's range.
fn Bits.amount(edit self, symbol: Int, group: Int) -> Int {
  if symbol < group { return symbol }
  extra = symbol / group - 1
  ((group + symbol % group) << extra) + @next(extra)
}

fn Bits.copy_block(edit self, edit out: List<u8>) {
  start = @at.ceil_div(8) + 4
  end = start + @bytes.load_le16(start - 4)
  out.extend(@bytes[start..end])
  @at = end * 8
}

fn Bits.expand_block(edit self, kind: Int, edit out: List<u8>) {
  (literals, distances) = @codes(kind)
  loop {
    symbol = @symbol(literals)
    if symbol == 256 { return }
    if symbol < 256 {
      out.push(u8(symbol))
      continue
    }

    length = if symbol == 285 { 258 } else { 3 + @amount(symbol - 257, 4) }
    distance = 1 + @amount(@symbol(distances), 2)
    for _ in 0..length { out.push(out[out.size - distance]) }
  }
}

fn inflated(packed: [u8]) -> List<u8> {
  var bits = Bits { bytes: packed }, out = List<u8>()
  loop {
    is_last = bits.next(1) == 1
    kind = bits.next(2)
    if kind == 0 { bits.copy_block(edit out) } else { bits.expand_block(kind, edit out) }
    if is_last { return out }
  }
}
