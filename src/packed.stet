// A patch's tallies, without the bytes that are zero in all of them. That's usually a third or
// more.
import cpu/simd512
import ./cells { patch_size }
import ./tally { SmallTally }

const tally_bytes = 32

// Each tally takes `size` bytes. After them is a table of where each byte of a whole tally is among
// those, which also lets the last one be read as a full vector.
pub type Packed { size: Size where it <= tally_bytes, bytes: List<u8> }
  where bytes.size == patch_size * size + tally_bytes

// In the table, this stands for a byte that's left out.
const left_out: u8 = 0xff

pub simd fn Packed.of(tallies: [SmallTally; patch_size]) -> Packed {
  simd512.enable()
  var used = SmallTally {}
  for tally in tallies {
    for k in 0..4 { used.words[k] |= tally.words[k] }
  }

  var picks = [u8(0); tally_bytes], table = [left_out; tally_bytes], size: Size = 0
  for at, byte in bytes_of(used) {
    if byte != 0 {
      (picks[size], table[at]) = (u8(at), u8(size))
      size += 1
    }
  }

  // Each tally is written as a full vector, and the next one replaces the end of it.
  var bytes = List.filled(patch_size * size + tally_bytes, u8(0))
  for index, tally in tallies {
    whole = bytes_of(tally)
    edit out = bytes[index * size..index * size + tally_bytes]
    for k in 0..tally_bytes { out[k] = whole[Int(picks[k] % tally_bytes)] }
  }

  bytes[patch_size * size..].copy_from(table)
  Packed { size, bytes }
}

inline fn bytes_of(tally: SmallTally) -> [u8; tally_bytes] {
  var bytes = [u8(0); tally_bytes]
  for k in 0..4 { bytes.store_le64(8 * k, tally.words[k]) }
  bytes
}

pub inline fn Packed.get(self, index: Size) -> SmallTally {
  require index < patch_size

  var stored = [u8(0); tally_bytes], whole = [u8(0); tally_bytes], tally = SmallTally {}
  from = @bytes[index * @size..index * @size + tally_bytes]
  table = @bytes[patch_size * @size..]
  for k in 0..tally_bytes { stored[k] = from[k] }
  for k in 0..tally_bytes {
    whole[k] = if table[k] == left_out { 0 } else { stored[Int(table[k] % tally_bytes)] }
  }

  for k in 0..4 { tally.words[k] = whole.load_le64(8 * k) }
  tally
}

test "each tally comes back as it went in" (entries: List<(u8, SmallTally)>, mask: SmallTally) {
  var tallies = [SmallTally {}; patch_size]
  for (index, tally) in entries {
    for k in 0..4 {
      tallies[index % patch_size].words[k] = tally.words[k] & mask.words[k]
    }
  }

  packed = Packed.of(tallies)
  for index, tally in tallies { expect packed.get(index) == tally }
}
