// A patch's tallies, without the bytes that are zero in all of them. That's usually a third or
// more.
import cpu/simd512
import ./cells { patch_size }
import ./tally { Height, SmallTally, Word }

const tally_bytes = 32

// Each tally takes `size` bytes. After them is a table of where each byte of a whole tally is among
// those, which also lets the last one be read as a full vector.
pub type Packed {
  size: Size where it <= tally_bytes,
  bytes: List<u8>,
  pub readonly tallies: ProofOnly<[SmallTally; patch_size]>,
} where bytes.size == patch_size * size + tally_bytes
  claim every index in 0..patch_size {
    every k in 0..tally_bytes {
      unpacked_byte(@bytes, @size, index, k) == bytes_of(@tallies[index].words)[k]
    }
  }

// In the table, this stands for a byte that's left out.
const left_out: u8 = 0xff

spec fn unpacked_byte(bytes: [u8], size: Int, index: Int, k: Int) -> u8 {
  pick = bytes.get(patch_size * size + k) else left_out
  if pick == left_out { 0 } else { bytes.get(index * size + Int(pick % tally_bytes)) else 0 }
}

pub simd fn Packed.of(tallies: [SmallTally; patch_size]) -> Packed {
  claim result.tallies == tallies

  simd512.enable()
  used = used_bytes(tallies)
  var picks = [u8(0); tally_bytes], table = [left_out; tally_bytes], size: Size = 0
  for at, byte in used {
    invariant every k in 0..at {
      if table[k] == left_out { used[k] == 0 } else { table[k] < size and picks[table[k]] == k }
    }

    if byte != 0 {
      (picks[size], table[at]) = (u8(at), u8(size))
      size += 1
    }
  }

  // Each tally is written as a full vector, and the next one replaces the end of it.
  var bytes = List.filled(patch_size * size + tally_bytes, u8(0))
  for index, tally in tallies {
    invariant every earlier in 0..index {
      every k in 0..size {
        bytes[earlier * size + k] == bytes_of(tallies[earlier].words)[Int(picks[k] % tally_bytes)]
      }
    }

    whole = bytes_of(tally.words)
    edit out = bytes[index * size..index * size + tally_bytes]
    for k in 0..tally_bytes { out[k] = whole[Int(picks[k] % tally_bytes)] }
  }

  bytes[patch_size * size..].copy_from(table)
  Packed { size, bytes, tallies: proof_only(tallies) }
}

inline fn used_bytes(tallies: [SmallTally; patch_size]) -> [u8; tally_bytes] {
  claim every index in 0..patch_size {
    every k in 0..tally_bytes { result[k] != 0 or bytes_of(tallies[index].words)[k] == 0 }
  }

  var used = [u8(0); tally_bytes]
  for tally in tallies {
    whole = bytes_of(tally.words)
    for k in 0..tally_bytes { used[k] |= whole[k] }
  }

  used
}

inline fn bytes_of(words: [Word; 4]) -> [u8; tally_bytes] {
  claim every k in 0..4 { result.load_le64(8 * k) == words[k] }

  var bytes = [u8(0); tally_bytes]
  for k in 0..4 { bytes.store_le64(8 * k, words[k]) }
  bytes
}

pub inline fn Packed.get(self, index: Size) -> SmallTally {
  require index < patch_size
  claim result == @tallies[index]

  var stored = [u8(0); tally_bytes], whole = [u8(0); tally_bytes], words: [Word; 4] = [0; 4]
  from = @bytes[index * @size..index * @size + tally_bytes]
  table = @bytes[patch_size * @size..]
  for k in 0..tally_bytes { stored[k] = from[k] }
  for k in 0..tally_bytes {
    whole[k] = if table[k] == left_out { 0 } else { stored[Int(table[k] % tally_bytes)] }
  }

  prove whole == bytes_of(@tallies[index].words)
  for k in 0..4 { words[k] = whole.load_le64(8 * k) }
  prove words == @tallies[index].words
  SmallTally.from_words(words)
}

// Doubling a point's tally reaches the high bytes of each count.
test "each tally comes back as it went in" (entries: List<(u8, Height, u8)>) {
  var tallies = [SmallTally(); patch_size]
  for (index, height, doublings) in entries {
    var tally = SmallTally.of(height)
    for _ in 0..doublings % 15 { expect tally.add(tally) }
    _ = tallies[index % patch_size].add(tally)
  }

  packed = Packed.of(tallies)
  for index, tally in tallies { expect packed.get(index) == tally }
}
