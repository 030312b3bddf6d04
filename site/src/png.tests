// Decodes the PNGs that a browser writes, so that tests can look at the exported pictures. It knows
// 8-bit RGB and RGBA, and skips the checksums. It also writes PNGs for the page to load. The names
// are those of RFC 1951 and RFC 2083.
import codec
import crc

// `pixels` goes row by row, and each is 0xRRGGBBAA.
pub data Picture { width: Int, height: Int, pixels: List<Int> }

pub fn decode(file: [u8]) -> Picture {
  if not file[1..].starts_with("PNG") { panic("this isn't a PNG") }
  (width, height) = (number_at(file, 16), number_at(file, 20))
  channels = match file[24..29] {
    [8, 2, 0, 0, 0] => 3
    [8, 6, 0, 0, 0] => 4
    else => panic("this isn't 8-bit RGB or RGBA")
  }

  var packed = List<u8>(), at = 8
  while at < file.size {
    size = number_at(file, at)
    if file[at + 4..].starts_with("IDAT") { packed.extend(file[at + 8..at + 8 + size]) }
    at += size + 12
  }

  bytes = unfilter(inflate(packed[2..]), width * channels, channels)
  pixels =
    bytes.chunks(channels).map(it => number_at([it[0], it[1], it[2], it.get(3) else 0xff], 0))
  if pixels.size != width * height { panic("the pixels don't fill the picture") }
  Picture { width, height, pixels }
}

// Cuts a picture into tiles of 16 by 16 pixels, row by row, as a game's engine would.
pub fn tiles_in(picture: Picture) -> List<List<Int>> {
  columns = picture.width / 16
  List.filled_by(columns * picture.height / 16, slot => {
    (left, top) = (slot % columns * 16, slot / columns * 16)
    List.filled_by(256, i => picture.pixels[(top + i / 16) * picture.width + left + i % 16])
  })
}

fn number_at(bytes: [u8], at: Int) -> Int { Int(bytes.be32(at) else panic("the PNG is cut short")) }

// Each row begins with the number of a filter, which guesses a byte from those above and to its
// left.
fn unfilter(rows: [u8], stride: Int, channels: Int) -> List<u8> {
  var bytes = List<u8>()
  for row in rows.chunks(stride + 1) {
    for x, byte in row[1..] {
      at = bytes.size
      left = if x >= channels { Int(bytes[at - channels]) } else { 0 }
      above = if at >= stride { Int(bytes[at - stride]) } else { 0 }
      corner = if x >= channels and at >= stride { Int(bytes[at - stride - channels]) } else { 0 }
      guess = match row[0] {
        0 => 0
        1 => left
        2 => above
        3 => (left + above) / 2
        4 => [left, above, corner].min_by(it => (left + above - corner - it).abs())
          else panic("there are three")
        else => panic("there's no such filter")
      }

      bytes.push(u8.wrap(Int(byte) + guess))
    }
  }

  bytes
}

type Bits { bytes: List<u8>, used: Int = 0 }

fn Bits.next(edit self, count: Int) -> Int {
  var value = 0
  for place in 0..count {
    value += ((Int(@bytes[@used / 8]) >> (@used % 8)) & 1) << place
    @used += 1
  }

  value
}

// A Huffman code: the symbols that take 1 bit, those that take 2, and so on.
type Code { by_length: List<List<Int>> }

fn Code.new(lengths: [Int]) -> Code {
  var by_length = List.filled(15, List<Int>())
  for symbol, length in lengths {
    if length > 0 { by_length[length - 1].push(symbol) }
  }

  Code { by_length }
}

fn Bits.symbol(edit self, code: Code) -> Int {
  var place = 0
  for symbols in code.by_length {
    place = 2 * place + @next(1)
    if place < symbols.size { return symbols[place] }
    place -= symbols.size
  }

  panic("these bits aren't in the code")
}

// Reads a length or a distance, less its least value. After two groups of symbols that stand for
// themselves, each group takes one more extra bit than the last.
fn Bits.amount(edit self, symbol: Int, group: Int) -> Int {
  if symbol < 2 * group { return symbol }
  extra = symbol / group - 1
  ((group + symbol % group) << extra) + @next(extra)
}

fn fixed_codes() -> (Code, Code) {
  (
    Code(List.filled(144, 8) + List.filled(112, 9) + List.filled(24, 7) + List.filled(8, 8)),
    Code(List.filled(30, 5)),
  )
}

fn Bits.dynamic_codes(edit self) -> (Code, Code) {
  literals = 257 + @next(5)
  distances = 1 + @next(5)
  order = [16, 17, 18, 0, 8, 7, 9, 6, 10, 5, 11, 4, 12, 3, 13, 2, 14, 1, 15]
  var header = [0; 19]
  for symbol in order[..4 + @next(4)] { header[symbol] = @next(3) }

  code = Code(header)
  var lengths = List<Int>()
  while lengths.size < literals + distances {
    (count, length) = match @symbol(code) {
      16 => (3 + @next(2), lengths[lengths.size - 1])
      17 => (3 + @next(3), 0)
      18 => (11 + @next(7), 0)
      plain => (1, plain)
    }

    lengths.grow_by(count, length)
  }

  (Code(lengths[..literals]), Code(lengths[literals..]))
}

fn inflate(packed: [u8]) -> List<u8> {
  var bits = Bits { bytes: packed }, bytes = List<u8>(), is_last = false
  while not is_last {
    is_last = bits.next(1) == 1
    kind = bits.next(2)
    if kind == 0 {
      bits.used = bits.used.round_up(8)
      for _ in 0..bits.next(32) & 0xffff { bytes.push(u8(bits.next(8))) }
      continue
    }

    (literals, distances) = if kind == 1 { fixed_codes() } else { bits.dynamic_codes() }
    loop {
      symbol = bits.symbol(literals)
      if symbol == 256 { break }
      if symbol < 256 {
        bytes.push(u8(symbol))
        continue
      }

      length = if symbol == 285 { 258 } else { 3 + bits.amount(symbol - 257, 4) }
      far = bits.symbol(distances)
      distance = 1 + bits.amount(far, 2)
      for _ in 0..length { bytes.push(bytes[bytes.size - distance]) }
    }
  }

  bytes
}

// `samples` goes row by row. The color type is 6 for RGBA, 2 for RGB or 3 for a palette, and
// `chunks` come before the pixels.
pub fn encode(
  width: Int,
  height: Int,
  samples: [u8],
  color_type: u8 = 6,
  bit_depth: u8 = 8,
  chunks: [u8] = [],
) -> List<u8> {
  var header = List<u8>(), rows = List<u8>()
  for side in [width, height] { header.put_be32(u32(side)) }
  header.extend([bit_depth, color_type, 0, 0, 0])
  channels = match color_type {
    6 => 4
    2 => 3
    else => 1
  }

  for row in samples.chunks(width * channels * Int(bit_depth) / 8) {
    rows.push(0)
    rows.extend(row)
  }

  concat([
    [0x89],
    "PNG\r\n",
    [0x1a, 0x0a],
    chunk("IHDR", header),
    chunks,
    chunk("IDAT", stored(rows)),
    chunk("IEND", []),
  ])
}

pub fn chunk(name: Str, contents: [u8]) -> List<u8> {
  var bytes = List<u8>()
  bytes.put_be32(u32(contents.size))
  bytes.extend(name)
  bytes.extend(contents)
  bytes.put_be32(crc.crc32(0, bytes[4..]))
  bytes
}

// A zlib stream whose blocks aren't compressed.
fn stored(bytes: [u8]) -> List<u8> {
  var packed: List<u8> = [0x78, 0x01], low = 1, high = 0
  for block in bytes.chunks(0xffff) {
    packed.push(0)
    for size in [block.size, 0xffff - block.size] { packed.put_le16(u16(size)) }
    packed.extend(block)
  }

  packed.extend([1, 0, 0, 0xff, 0xff])
  for byte in bytes {
    low = (low + Int(byte)) % 65_521
    high = (high + low) % 65_521
  }

  packed.put_be32(u32((high << 16) | low))
  packed
}

// The exports try the compressed blocks. This one is stored, and has a row for each filter.
test "a picture with known bytes is decoded" {
  file = "iVBORw0KGgoAAAANSUhEUgAAAAIAAAAFCAYAAABvsz2cAAAAOElEQVR4AQEtANL/AAAllE1QnTQV"
    + "AUC1dH2QuOAIAsAQYLAAUKDwA0DzSkfIBEB8BMAQYLBQUKB4a+4RAQI/X9UAAAAASUVORK5CYII="
  bytes = List.filled_by(40, i => u8.wrap(37 * i * i))
  expect decode(codec.from_base64(file) else panic("it's base64"))
    == Picture { width: 2, height: 5, pixels: bytes.chunks(4).map(it => number_at(it, 0)) }
}
