import random
import ../art/pictures
import ./artwork { no_art }
import ./helpers {
  badged, blue, bytes_of, green, opaque, own_picture, random_art, red, sheet_with, slots_with,
  solid, solid_art,
}

fn batch_of(rows: Size, slots: [(Int, List<Int>)]) -> Batch {
  batch_in(bytes_of(sheet_with(rows, slots)), rows, shape => pictures.of_tile(:drawn(shape)))
}

test "each picture is taken from its own slot, pixel for pixel" {
  art = random_art([1, 16, 17, 62, 80])
  batch = batch_of(5, slots_with(art))
  expect batch == Batch { art, skipped: [] }
}

test "a slot that's transparent or the page's own picture brings nothing, whatever color it hides" {
  expect batch_of(4, [
    (1, own_picture(1)), (25, own_picture(25)), (2, List.filled(256, 0xffffff00)),
    (63, List.filled(256, 0x12345600)),
  ]) == Batch { art: no_art, skipped: [] }
}

test "the page's picture is art once a color is off by 4, or in another piece's slot" {
  var touched = own_picture(25)
  touched[each(0, 255)] ^= each(0x400, 0x4_0000, 0x400_0000)
  expect batch_of(2, [(25, touched), (2, own_picture(1))]).art.pictures.keys() == [2, 25]
}

test "the page's picture brings nothing with any of the badges on it" {
  badge = each(List.filled_by(9, i => Badge.numbered(i + 1)) + [Badge.plain])
  expect batch_of(2, [(25, badged(25, badge))]) == Batch { art: no_art, skipped: [] }
}

test "a badged picture is art as it stands once a color of the badge is off by 4" {
  var touched = badged(25, :numbered(1))
  touched[each(16 * 4 + 4, 16 * 8 + 8, 16 * 11 + 11)] ^= 0x400
  expect slots_with(batch_of(2, [(25, touched)]).art) == [(25, touched)]
}

test "a badged picture is skipped once a color round the badge is off by 4, or in another slot" {
  var touched = badged(25, :numbered(1))
  touched[each(0, 16 * 4 + 3, 16 * 12 + 11, 255)] ^= 0x400
  skipped = [22, 25].map(number => Skip { number, reason: :has_badge })
  expect batch_of(2, [(25, touched), (22, badged(25, :plain))]) == Batch { art: no_art, skipped }
}

test "painting just where a badge goes is art, even in the badge's own colors" {
  var touched = badged(25, :plain)
  touched[16 * 8 + 8] = 0xffffffff
  expect batch_of(2, [(25, touched)]).art.pictures.keys() == [25]
}

test "one pixel that isn't opaque skips a slot, and so does having no piece" {
  var faint = own_picture(20), speck = List.filled(256, 0)
  faint[each(0, 255)] -= each(1, 0x80, 0xff)
  speck[100] = 1
  batch = batch_of(4, [(20, faint), (21, speck), (25, solid(green)), (63, solid(0)), (64, speck)])
  expect batch.art == solid_art([(25, green)])
  expect batch.skipped.map(it => (it.number, it.reason))
    == [(20, Reason.not_opaque), (21, :not_opaque), (63, :no_piece), (64, :no_piece)]
}

test "art that a piece already has counts as neither first nor different" {
  batch = batch_of(1, [1, 2, 3, 4].map(number => (number, solid(red))))
  before = solid_art([(1, red), (2, blue), (5, blue)])
  expect (batch.first_count(before), batch.different_count(before)) == (2, 1)
}

test "an opaque sheet is refused from four rows up, unless one pixel is the least bit clear" {
  rows = each(4, 5)
  var rgba = List.filled(16_384 * rows, u8(255))
  expect batch_in(rgba, rows, _ => List.filled(256, 0)) fails Refusal.flattened
  rgba[each(3, rgba.size - 1)] = 254
  expect batch_in(rgba, rows, _ => List.filled(256, 0)).art.has(2)
}

// Moves each red, green and blue at random, by 3 at most.
fn blurred(pixels: [Int], seed: u64) -> List<Int> {
  var rng = random.new(seed)
  pixels.map(
    pixel => 0xff + [8, 16, 24].sum(shift => {
      ((pixel >> shift) % 256 + rng.below(7) - 3).clamp(0, 255) << shift
    })
  )
}

test "the page's picture brings nothing however its colors are moved by 3" (
  badge: Badge?,
  seed: u64,
) {
  number = 1 + Int(seed % 62)
  pixels = if badge is some(it) { badged(number, it) } else { own_picture(number) }
  expect batch_of(4, [(number, blurred(pixels, seed))]) == Batch { art: no_art, skipped: [] }
}

test "any badge on any picture skips its slot, however its colors are moved by 3" (
  badge: Badge,
  seed: u64,
) {
  picture = random_art([25], seed: seed).at(25) else panic("it has a piece")
  expect batch_of(2, [(25, blurred(opaque(badge.over(picture.colors())), seed)), (26, solid(red))])
    == Batch { art: solid_art([(26, red)]), skipped: [Skip { number: 25, reason: :has_badge }] }
}
