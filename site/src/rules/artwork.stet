// The artist's pictures. They're held just as they're saved, so that no step can alter a pixel.
import crc
import json { Json }
import ./sheet { tile_size }

pub const tile_pixels = tile_size * tile_size

// `rgb` has three bytes for each pixel, row by row. Any bytes would make a picture, so it takes the
// checksum to notice damage.
pub data Picture { rgb: List<u8>, checksum: u32 }
  where rgb.size == 3 * tile_pixels and checksum == crc.crc32(0, rgb)

Picture is Json

pub fn Picture.new(take rgb: List<u8>) -> Picture {
  require rgb.size == 3 * tile_pixels
  claim result.rgb == old rgb

  Picture { checksum: crc.crc32(0, rgb), rgb }
}

// Returns each pixel as 0xRRGGBB.
pub fn Picture.colors(self) -> List<Int> {
  claim result.size == 256
  claim every i, color in result {
    color / 65_536 == @rgb[3 * i]
      and color / 256 % 256 == @rgb[3 * i + 1]
      and color % 256 == @rgb[3 * i + 2]
  }

  List.filled_by(
    tile_pixels,
    i => Int(@rgb[3 * i]) * 0x10000 + Int(@rgb[3 * i + 1]) * 0x100 + Int(@rgb[3 * i + 2]),
  )
}

// Each picture is under its piece's number. They can come to nearly a megabyte, so the copies of a
// project and the steps of Undo all share them.
pub data Art { pictures: Frozen<Map<Int, Frozen<Picture>>> }
  where pictures.all((number, _) => sheet.piece_at(number) is not none)

Art is Json

pub const no_art = Art { pictures: Frozen.of(Map()) }

pub fn Art.has(self, number: Int) -> Bool { @pictures.has(number) }

pub fn Art.at(self, number: Int) -> Frozen<Picture>? { @pictures.get(number) }

pub fn Art.size(self) -> Int { @pictures.size }
