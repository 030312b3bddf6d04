// Checks an artist's PNG before the browser decodes it. A browser would take a JPEG or half a file
// too, and would apply a color profile or a rotation.
import crc
import ./refusal { Refusal }
import ./sheet { tile_size }

const signature: [u8; 8] = [0x89, 'P', 'N', 'G', 0x0d, 0x0a, 0x1a, 0x0a]

// The width and the height end here.
pub const header_size = 24

// Returns how many rows of tiles a file has, from its first bytes.
pub fn rows_in(header: [u8]) -> Int {
  if not header.starts_with(signature) { fail Refusal.not_png }
  if header.size < header_size or not header[12..].starts_with("IHDR") { fail Refusal.damaged }
  (across, down) = (number_at(header, 16), number_at(header, 20))
  if across != sheet.pixel_width
      or down % tile_size != 0
      or not 1 <= down / tile_size <= sheet.row_count {
    fail Refusal.wrong_size(width: across, height: down)
  }

  down / tile_size
}

// Returns the file with just the chunks that say what its pixels are.
pub fn pixels_only(file: [u8]) -> List<u8> {
  var kept: List<u8> = signature, at = signature.size
  loop {
    // A chunk has its data's size, a name, the data, and a checksum of those last two.
    end = at + 12 + number_at(file, at)
    checksum = number_at(file, end - 4)
    if Int(crc.crc32(0, file[at + 4..end - 4])) != checksum { fail Refusal.damaged }
    name = file[at + 4..at + 8]
    if ["IHDR", "PLTE", "tRNS", "IDAT", "IEND"].any(needed => name == needed.bytes) {
      kept.extend(file[at..end])
    }

    if name == "IEND".bytes { return kept }
    at = end
  }
}

fn number_at(bytes: [u8], at: Int) -> Int { Int(bytes.be32(at) else fail Refusal.damaged) }
