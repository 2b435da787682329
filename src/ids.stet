// Finds an id that's used twice, without copying any of them.

// Returns the first id that equals an earlier one.
pub fn first_repeat(ids: [Str]) -> Str? {
  // A slot holds part of a hash, or 0. The table is kept sparse so that the first try usually finds
  // a free one.
  var slots = List.filled(1 << u64(4 * ids.size).bit_width(), u32(0))
  last = slots.size - 1
  for index, id in ids {
    code = hash(id)
    tag = u32(code >> 32) | 1
    var at = Int(code & u64(last))
    while slots[at] != 0 {
      if slots[at] == tag and ids[..index].has(id) { return id }
      at = (at + 1) & last
    }

    slots[at] = tag
  }

  none
}

// Each key has a byte that text never has, so no id can cancel one out and zero a product.
const keys: [u64; 8] = [
  0xff51_afd7_ed55_8ccd,
  0xc4ce_b9fe_1a85_ec53,
  0x9e37_79b9_7f4a_fc15,
  0xbf58_476d_1ce4_f5b9,
  0x94d0_49bb_1331_f9eb,
  0xa076_1d64_78bd_fb2f,
  0xe703_7ed1_a0f8_28db,
  0x8ebc_6afa_9c88_c6e3,
]

// Every byte counts, since ids that are paths may differ anywhere.
inline fn hash(id: [u8]) -> u64 {
  var code = u64(id.size), rest = id
  while rest.size > 64 {
    code = mix(code ^ hash_piece(rest[..64]), keys[0])
    rest = rest[min(64, rest.size - 16)..]
  }

  if rest.size >= 16 {
    code ^= hash_piece(rest)
  } else if rest.size >= 8 {
    code ^= mix(rest.load_le64(0) ^ keys[0], rest.load_le64(rest.size - 8) ^ keys[1])
  } else {
    for byte in rest { code = (code << 8) | u64(byte) }
  }

  mix(code, keys[2])
}

// The four parts overlap in a piece of less than 64 bytes, which saves branching on its size.
inline fn hash_piece(piece: [u8]) -> u64 {
  require 16 <= piece.size <= 64

  var code: u64 = 0
  for part in 0..4 {
    at = min(16 * part, piece.size - 16)
    code ^= mix(piece.load_le64(at) ^ keys[2 * part], piece.load_le64(at + 8) ^ keys[2 * part + 1])
  }

  code
}

inline fn mix(a: u64, b: u64) -> u64 { (a *% b) ^ a.mul_high(b) }
