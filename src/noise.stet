// Irregularity for the screen, which has to look the same each time that a moment is drawn.

// Returns a number from 0 to 1 that looks random, but is always the same for these three.
pub fn speckle(a: Int, b: Int, c: Int) -> F64 {
  var hash = u32.wrap(a) *% 374_761_393 +% u32.wrap(b) *% 668_265_263 +% u32.wrap(c) *% 951_274_213
  hash = (hash ^ (hash >> 13)) *% 1_274_126_177
  F64(hash >> 22) / 1024.0
}
