// Finds an id that's used twice, without copying any of them.

pub spec fn are_distinct(ids: [Str]) -> Bool {
  every later, id in ids {
    every earlier in 0..later { ids[earlier] != id }
  }
}

// Returns the first id that equals an earlier one.
pub fn first_repeat(ids: [Str]) -> Str? {
  claim if result is some(repeat) {
    any index, id in ids {
      id == repeat and ids[..index].has(id) and are_distinct(ids[..index])
    }
  } else {
    are_distinct(ids)
  }

  // A slot holds part of a hash, or 0. The table is kept sparse so that the first try usually finds
  // a free one.
  var slots = List.filled(1 << u64(4 * ids.size).bit_width(), u32(0))
  last = slots.size - 1
  spec var places: [Int] = []
  for index, id in ids {
    invariant slots.size == last + 1 and slots.count(slot => slot != 0) <= index
    invariant are_distinct(ids[..index]) and places.size == index
    invariant every done in 0..index { is_stored(slots, hash(ids[done]), places[done]) }

    code = hash(id)
    tag = tag_of(code)
    var at = home_of(code, last)

    // The table is never full, so the search stops at a free slot if not before.
    prove slots.has(0)
    spec (home, free) = (at, slots.find(0) else 0)
    while slots[at] != 0 {
      invariant every done in 0..index {
        ids[done] != id or steps(home, at, last) <= steps(home, places[done], last)
      }

      invariant is_full_between(slots, home, at)
      decreases steps(at, free, last)

      if slots[at] == tag and ids[..index].has(id) { return id }
      at = if at == last { 0 } else { at + 1 }
    }

    slots[at] = tag
    spec places = places + [at]
  }

  none
}

inline fn tag_of(code: u64) -> u32 {
  claim result != 0

  u32(code >> 32) | 1
}

inline fn home_of(code: u64, last: Size) -> Size {
  claim result <= last

  Int(code & u64(last))
}

// A search goes from one slot to the next, and round from the last to the first.
spec fn steps(from: Int, to: Int, last: Int) -> Int {
  if from <= to { to - from } else { to - from + last + 1 }
}

spec fn is_full_between(slots: [u32], start: Int, end: Int) -> Bool {
  every at, slot in slots {
    slot != 0 or steps(start, at, slots.size - 1) >= steps(start, end, slots.size - 1)
  }
}

// A search for this hash gets to its tag at `place`, before it meets a free slot.
spec fn is_stored(slots: [u32], code: u64, place: Int) -> Bool {
  slots.get(place) == tag_of(code) and is_full_between(slots, home_of(code, slots.size - 1), place)
}

// Each key has a byte that text never has, so no id can cancel one out and zero a product.
const keys: [u64; 8] = [
  0xff51_afd7_ed55_8ccd,
  0xc4ce_b9fe_1a85_ec53,
  0x9e37_79b9_7f4a_fc15,
  0xbf58_476d_1ce4_f5b9,
  0x94d0_49bb_1331_f9eb,
  0xa076_1d64_78bd_fb2f,
  0xe703_7ed1_a0f8_28db,
  0x8ebc_6afa_9c88_c6e3,
]

// Every byte counts, since ids that are paths may differ anywhere.
inline fn hash(id: [u8]) -> u64 {
  var code = u64(id.size), rest = id
  while rest.size > 64 {
    code = mix(code ^ hash_piece(rest[..64]), keys[0])
    rest = rest[min(64, rest.size - 16)..]
  }

  if rest.size >= 16 {
    code ^= hash_piece(rest)
  } else if rest.size >= 8 {
    code ^= mix(rest.load_le64(0) ^ keys[0], rest.load_le64(rest.size - 8) ^ keys[1])
  } else {
    for byte in rest { code = (code << 8) | u64(byte) }
  }

  mix(code, keys[2])
}

// The four parts overlap in a piece of less than 64 bytes, which saves branching on its size.
inline fn hash_piece(piece: [u8]) -> u64 {
  require 16 <= piece.size <= 64

  var code: u64 = 0
  for part in 0..4 {
    at = min(16 * part, piece.size - 16)
    code ^= mix(piece.load_le64(at) ^ keys[2 * part], piece.load_le64(at + 8) ^ keys[2 * part + 1])
  }

  code
}

inline fn mix(a: u64, b: u64) -> u64 { (a *% b) ^ a.mul_high(b) }
