// Reduces laser heights to exact counts and sums, with vector instructions.
//
// Everything here is an integer, so tallies can be added in any order and give the same answer.

// Centimetres above ground. Errors in the ground model put some true points a little below it, and
// no tree is taller than 120 m.
pub const min_height = -500
pub const max_height = 12_000
pub type Height = i16 where min_height <= it <= max_height

// Each layer reaches from its floor up to, but not including, the floor of the next.
pub table Layer | floor: Height {
  ground        | min_height
  shrub         | 50
  low           | 200
  middle        | 1000
  high          | 2000
  top           | 3000
}

// The layers' bounds are written out again here, for the claims.
pub spec fn Layer.has(self, height: Int) -> Bool {
  match self {
    :ground => height < 50
    :shrub => 50 <= height < 200
    :low => 200 <= height < 1000
    :middle => 1000 <= height < 2000
    :high => 2000 <= height < 3000
    :top => 3000 <= height
  }
}

// The sums are of the heights of canopy points, which are those in the low layer or above.
pub data Tally { layers: [Size; 6] = [0; 6], sum: Size = 0, squares: i128 = 0, cubes: i128 = 0 }

pub fn Tally.points_in(self, layer: Layer) -> Size { @layers[Int(layer)] }

pub fn Tally.canopy_points(self) -> Int {
  // The canopy is the layers that start at 2 m or higher.
  claim result == Layer.all.sum(layer => if layer.floor >= 200 { @points_in(layer) } else { 0 })

  @points_in(:low) + @points_in(:middle) + @points_in(:high) + @points_in(:top)
}

pub fn Tally.points(self) -> Int {
  claim result == @layers.sum()

  @points_in(:ground) + @points_in(:shrub) + @canopy_points()
}

pub fn Tally.add(edit self, other: Tally) {
  claim every layer: Layer {
    @points_in(layer) == (old self).points_in(layer) + other.points_in(layer)
  }

  for k in 0..6 { @layers[k] += other.layers[k] }
  @sum += other.sum
  @squares += other.squares
  @cubes += other.cubes
}

// The most heights whose counts fit 16-bit lanes, with room to spare.
const block_size = 1 << 14

// What counting one by one gives, with the layers' bounds written out again.
spec fn counts_match(layers: [Size; 6], heights: [Height]) -> Bool {
  layers[0] == heights.count(height => height < 50)
    and layers[1] == heights.count(height => 50 <= height < 200)
    and layers[2] == heights.count(height => 200 <= height < 1000)
    and layers[3] == heights.count(height => 1000 <= height < 2000)
    and layers[4] == heights.count(height => 2000 <= height < 3000)
    and layers[5] == heights.count(height => 3000 <= height)
}

pub fn Tally.of(heights: [Height]) -> Tally {
  claim counts_match(result.layers, heights)
  claim every layer: Layer {
    result.points_in(layer) == heights.count(height => layer.has(height))
  }

  claim result.points() == heights.size

  var tally = Tally {}, at: Size = 0
  while at < heights.size {
    invariant at <= heights.size and counts_match(tally.layers, heights[..at])

    end = min(at + block_size, heights.size)
    tally.add(tally_block(heights[at..end]))
    at = end
  }

  tally
}

// Counting the points that reach each floor takes one comparison for each layer and no branches.
// A layer's count is then the difference between two of those.
simd fn tally_block(heights: [Height]) -> Tally {
  require heights.size <= block_size
  claim counts_match(result.layers, heights)

  var shrub: u16 = 0, low: u16 = 0, middle: u16 = 0, high: u16 = 0, top: u16 = 0
  for height in heights {
    shrub += u16(height >= Layer.shrub.floor)
    low += u16(height >= Layer.low.floor)
    middle += u16(height >= Layer.middle.floor)
    high += u16(height >= Layer.high.floor)
    top += u16(height >= Layer.top.floor)
  }

  var sum: u32 = 0, squares: u64 = 0, cubes: u64 = 0
  for height in heights {
    canopy = if height >= Layer.low.floor { u32(height) } else { 0 }
    square = canopy * canopy
    sum += canopy
    squares += square
    cubes += u64(square) * u64(canopy)
  }

  Tally {
    layers: [heights.size - shrub, shrub - low, low - middle, middle - high, high - top, top],
    sum,
    squares,
    cubes,
  }
}

// A tally of under 32,768 points, which is one 256-bit vector. From their lowest bits, its words
// have:
// - the counts of the shrub, low, middle and high layers, in 16 bits each
// - the sum in 32 bits, and then the counts of the top layer and of all points
// - the squares
// - the cubes
pub type SmallTally { pub readonly words: [Word; 4] = [0; 4] }
  claim are_sound(@words)

// The sum of two words can't overflow, and its top bit says that the tally is too large.
pub type Word = u64 where it < 1 << 63

pub inline fn SmallTally.new() -> SmallTally { SmallTally {} }

pub fn SmallTally.of(height: Height) -> SmallTally {
  claim every layer: Layer { result.points_in(layer) == Int(layer.has(height)) }

  canopy = if height >= Layer.low.floor { u64(height) } else { 0 }
  SmallTally {
    words: [
      u64(Layer.shrub.floor <= height < Layer.low.floor)
        + (u64(Layer.low.floor <= height < Layer.middle.floor) << 16)
        + (u64(Layer.middle.floor <= height < Layer.high.floor) << 32)
        + (u64(Layer.high.floor <= height < Layer.top.floor) << 48),
      canopy + (u64(Layer.top.floor <= height) << 32) + (1 << 48),
      canopy * canopy,
      canopy * canopy * canopy,
    ],
  }
}

pub inline fn SmallTally.from_words(words: [Word; 4]) -> SmallTally {
  proved require are_sound(words)

  SmallTally { words }
}

// The number in the 16 bits that start here.
inline fn count_at(word: Word, bit: Int) -> Size {
  require 0 <= bit <= 48

  Int((word >> bit) & 0xffff)
}

pub inline fn SmallTally.points(self) -> Size {
  claim (result == 0) == every layer: Layer { @points_in(layer) == 0 }

  count_at(@words[1], 48)
}

pub spec fn SmallTally.points_in(self, layer: Layer) -> Int {
  opaque

  claim result >= 0
  claim if @words == [0; 4] { result == 0 }

  match layer {
    :ground => count_at(@words[1], 48) - above_ground(@words)
    :shrub => count_at(@words[0], 0)
    :low => count_at(@words[0], 16)
    :middle => count_at(@words[0], 32)
    :high => count_at(@words[0], 48)
    :top => count_at(@words[1], 32)
  }
}

spec fn above_ground(words: [Word; 4]) -> Int {
  count_at(words[0], 0)
    + count_at(words[0], 16)
    + count_at(words[0], 32)
    + count_at(words[0], 48)
    + count_at(words[1], 32)
}

// No number outgrows the count of all points, so none can carry into the next before that one is
// full.
pub spec fn are_sound(words: [Word; 4]) -> Bool {
  opaque

  above_ground(words) <= count_at(words[1], 48)
    and Int(words[1] & 0xffff_ffff) <= max_height * count_at(words[1], 48)
}

// Returns false, and changes nothing, if there would be too many points.
pub inline fn SmallTally.add(edit self, other: SmallTally) -> Bool {
  claim result or self == old self
  claim if old self == SmallTally {} { result }
  claim if result {
    every layer: Layer {
      @points_in(layer) == (old self).points_in(layer) + other.points_in(layer)
    }
  }

  var sums = [u64(0); 4], is_too_large = false
  for k in 0..4 { sums[k] = @words[k] + other.words[k] }
  for k in 0..4 { is_too_large |= sums[k] >= 1 << 63 }
  if is_too_large { return false }

  proof nothing_carries(@words, other.words, sums[0], sums[1])
  for k in 0..4 { @words[k] = sums[k] }
  true
}

proof fn nothing_carries(a: [Word; 4], b: [Word; 4], first: Word, second: Word) {
  require are_sound(a), are_sound(b), first == a[0] + b[0], second == a[1] + b[1]
  claim count_at(first, 0) == count_at(a[0], 0) + count_at(b[0], 0)
  claim count_at(first, 16) == count_at(a[0], 16) + count_at(b[0], 16)
  claim count_at(first, 32) == count_at(a[0], 32) + count_at(b[0], 32)
  claim count_at(first, 48) == count_at(a[0], 48) + count_at(b[0], 48)
  claim second & 0xffff_ffff == (a[1] & 0xffff_ffff) + (b[1] & 0xffff_ffff)
  claim count_at(second, 32) == count_at(a[1], 32) + count_at(b[1], 32)
  claim count_at(second, 48) == count_at(a[1], 48) + count_at(b[1], 48)
}

pub inline fn SmallTally.widened(self) -> Tally {
  claim every layer: Layer { result.points_in(layer) == @points_in(layer) }

  (shrub, low) = (count_at(@words[0], 0), count_at(@words[0], 16))
  (middle, high) = (count_at(@words[0], 32), count_at(@words[0], 48))
  top = count_at(@words[1], 32)
  Tally {
    layers: [@points() - shrub - low - middle - high - top, shrub, low, middle, high, top],
    sum: Int(@words[1] & 0xffff_ffff),
    squares: @words[2],
    cubes: @words[3],
  }
}
