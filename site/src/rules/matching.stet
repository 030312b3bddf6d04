// Comparing colors, which an artist's editor may have shifted by too little to see. Each is opaque,
// and is written 0xRRGGBB.

// This is for each of red, green and blue.
const tolerance = 3

pub fn colors_match(a: Int, b: Int) -> Bool {
  are_close(a / 0x10000, b / 0x10000)
    and are_close(a / 0x100 % 0x100, b / 0x100 % 0x100)
    and are_close(a % 0x100, b % 0x100)
}

pub fn pictures_match(a: [Int], b: [Int]) -> Bool {
  claim result == (a.size == b.size and every i in 0..a.size { colors_match(a[i], b[i]) })

  if a.size != b.size { return false }
  for i in 0..a.size {
    if not colors_match(a[i], b[i]) { return false }
  }

  true
}

fn are_close(a: Int, b: Int) -> Bool { (a - b).abs() <= tolerance }
