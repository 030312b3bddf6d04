import ../png

// The pixels aren't looked at, so this has none.
fn file_of(across: Int, down: Int, chunks: [u8] = []) -> List<u8> {
  png.encode(across, down, [], chunks: chunks)
}

test "a sheet is 256 pixels wide, with 1 to 74 whole rows" {
  expect [16, 32, 1184].map(down => rows_in(file_of(256, down)[..header_size])) == [1, 2, 74]
  (across, down) =
    each((512, 32), (255, 32), (256, 24), (256, 1200), (256, 0), (256, 15), (256, 0xffff_fff0))
  expect rows_in(file_of(across, down)) fails Refusal.wrong_size(width: across, height: down)
}

test "anything else is no PNG" {
  expect rows_in(each("", "Dear artist", "GIF89a")) fails Refusal.not_png
}

test "a profile, a rotation or an animation is left out, and a palette is kept" {
  palette = png.chunk("PLTE", [1, 2, 3]) + png.chunk("tRNS", [0])
  extras =
    ["iCCP", "gAMA", "cHRM", "cICP", "eXIf", "acTL"].flat_map(name => png.chunk(name, "abcd"))
  expect pixels_only(file_of(256, 16, chunks: extras + palette) + [7])
    == file_of(256, 16, chunks: palette)
}

test "a file that's cut short or has a wrong byte is damaged" {
  var file = file_of(256, 16)
  at = each(8..68)
  expect file.size == 68
  expect pixels_only(file[..at]) fails Refusal.damaged
  file[at] ^= 0x40
  expect pixels_only(file) fails Refusal.damaged
}

test "no bytes make it panic" (rest: List<u8>) {
  file = concat([signature, rest])
  _ = rows_in(file) catch _ { 0 }
  _ = pixels_only(file) catch _ { [] }
}
