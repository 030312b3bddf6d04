// Numbers that look random but depend only on a position and a seed. A stream of random numbers
// wouldn't do, since a cell's number would then depend on how many cells had asked before it.

pub fn below(limit: Int, x: Int, y: Int, seed: u32) -> Int {
  require limit > 0
  claim 0 <= result < limit

  Int(scramble(scramble(scramble(seed) +% u32.wrap(x)) +% u32.wrap(y))) % limit
}

// This is the last step of MurmurHash3, with an offset so that 0 doesn't map to itself.
fn scramble(input: u32) -> u32 {
  var bits = input +% 0x9e37_79b9
  bits = (bits ^ (bits >> 16)) *% 0x85eb_ca6b
  bits = (bits ^ (bits >> 13)) *% 0xc2b2_ae35
  bits ^ (bits >> 16)
}
