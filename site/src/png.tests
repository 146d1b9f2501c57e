// Reads the pixels of a PNG as a canvas writes it, so that a test can look at a saved picture.
// The formats are in RFC 2083 and RFC 1951.
import cursor/low_bits { Reader }

// There are four bytes for each pixel.
pub data Picture { width: Int, height: Int, bytes: List<u8> }

// As 0xrrggbb.
pub fn Picture.color_at(self, x: Int, y: Int) -> Int {
  Int(@bytes.be32((y * @width + x) * 4) else panic("outside the picture")) >> 8
}

pub fn read_png(file: [u8]) -> Picture {
  expect file[1..4] == "PNG".bytes

  // Eight bits each of red, green, blue and opacity, and not interlaced.
  expect file[24..29] == [8, 6, 0, 0, 0]
  var packed = List<u8>(), at = 8
  while at < file.size {
    size = number_at(file, at)
    if file[at + 4..at + 8] == "IDAT".bytes { packed.extend(file[at + 8..at + 8 + size]) }
    at += size + 12
  }

  (width, height) = (number_at(file, 16), number_at(file, 20))
  lines = inflate(packed[2..]) catch _ { panic("the picture is cut short") }
  expect lines.size == (width * 4 + 1) * height
  Picture { width, height, bytes: unfilter(lines, width * 4) }
}

fn number_at(file: [u8], at: Int) -> Int { Int(file.be32(at) else panic("the file is cut short")) }

// Each line starts with a byte that says how its bytes were guessed from those left and above.
fn unfilter(lines: [u8], size: Int) -> List<u8> {
  var bytes = List<u8>()
  for line in lines.chunks(size + 1) {
    for x in 0..size {
      at = bytes.size
      left = if x >= 4 { Int(bytes[at - 4]) } else { 0 }
      above = if at >= size { Int(bytes[at - size]) } else { 0 }
      corner = if x >= 4 and at >= size { Int(bytes[at - size - 4]) } else { 0 }
      guess = match line[0] {
        0 => 0
        1 => left
        2 => above
        3 => (left + above) / 2
        else => paeth(left, above, corner)
      }

      bytes.push(u8.wrap(Int(line[x + 1]) + guess))
    }
  }

  bytes
}

fn paeth(left: Int, above: Int, corner: Int) -> Int {
  goal = left + above - corner
  nearest_to(goal, nearest_to(goal, left, above), corner)
}

fn nearest_to(goal: Int, first: Int, second: Int) -> Int {
  if (goal - first).abs() <= (goal - second).abs() { first } else { second }
}

fn inflate(packed: [u8]) -> List<u8> {
  var bits = low_bits.reader(packed), out = List<u8>()
  loop {
    is_last = bits.unsigned(1) == 1
    match bits.unsigned(2) {
      0 => copy_block(edit bits, edit out)
      1 => expand_block(edit bits, edit out, fixed_codes())
      else => expand_block(edit bits, edit out, read_codes(edit bits))
    }

    if is_last { return out }
  }
}

fn copy_block(edit bits: Reader, edit out: List<u8>) {
  _ = bits.align()
  size = bits.unsigned(16)
  bits.skip(16)
  for _ in 0..size { out.push(u8(bits.unsigned(8))) }
}

fn expand_block(edit bits: Reader, edit out: List<u8>, codes: (Code, Code)) {
  (symbols, distances) = codes
  loop {
    symbol = symbols.read(edit bits)
    if symbol == 256 { return }
    if symbol < 256 {
      out.push(u8(symbol))
      continue
    }

    length = if symbol == 285 { 258 } else { 3 + widened(symbol - 257, 4, edit bits) }
    back = 1 + widened(distances.read(edit bits), 2, edit bits)
    for _ in 0..length { out.push(out[out.size - back]) }
  }
}

fn fixed_codes() -> (Code, Code) {
  (Code(List.filled_by(288, fixed_length)), Code(List.filled(30, 5)))
}

table fixed_length(symbol: Int) -> Int {
  144..=255 => 9
  256..=279 => 7
  else      => 8
}

// Symbols come in groups, and from the third on, each group is followed by one more bit.
fn widened(symbol: Int, group: Int, edit bits: Reader) -> Int {
  extra = symbol / group - 1
  if extra <= 0 { symbol } else { ((group + symbol % group) << extra) + bits.unsigned(extra) }
}

fn read_codes(edit bits: Reader) -> (Code, Code) {
  symbol_count = 257 + bits.unsigned(5)
  distance_count = 1 + bits.unsigned(5)
  order = [16, 17, 18, 0, 8, 7, 9, 6, 10, 5, 11, 4, 12, 3, 13, 2, 14, 1, 15]
  var first_lengths = List.filled(19, 0)
  for i in 0..4 + bits.unsigned(4) { first_lengths[order[i]] = bits.unsigned(3) }

  code = Code(first_lengths)
  var lengths = List<Int>()
  while lengths.size < symbol_count + distance_count {
    symbol = code.read(edit bits)
    match symbol {
      16 => lengths.grow_by(3 + bits.unsigned(2), lengths[lengths.size - 1])
      17 => lengths.grow_by(3 + bits.unsigned(3), 0)
      18 => lengths.grow_by(11 + bits.unsigned(7), 0)
      else => lengths.push(symbol)
    }
  }

  (Code(lengths[..symbol_count]), Code(lengths[symbol_count..]))
}

// A Huffman code, with the symbols that have each length of word.
data Code { by_length: List<List<Int>> }

fn Code.new(lengths: [Int]) -> Code {
  var by_length = List.filled(16, List<Int>())
  for symbol, length in lengths { by_length[length].push(symbol) }
  Code { by_length }
}

fn Code.read(self, edit bits: Reader) -> Int {
  var word = 0
  for symbols in @by_length[1..] {
    word = word * 2 + bits.unsigned(1)
    if word < symbols.size { return symbols[word] }
    word -= symbols.size
  }

  panic("no symbol has this word")
}
