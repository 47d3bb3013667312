// Runs several of `random`'s generators side by side, one in each vector lane.
//
// They give the numbers that `Rng.below` would, which its documentation promises not to change.
// That's xoshiro256**, whose arithmetic wraps, and the top half of the draw times n.
import random

// This many generators run at once.
pub const stream_lanes = 16

pub type Row = [u64; stream_lanes]
pub type Bound = u64 where 1 <= it <= 256

pub type Streams {
  state: [Row; 4],
  // Only a draw's top 32 bits are used. Once in millions, the rest could change the number, or have
  // it drawn again. Then the product is within `doubt` of a multiple of 2^32, and this records it.
  nearest: Row,
}

const doubt = 256

pub inline fn Streams.new(generators: [random.Rng]) -> Streams {
  require generators.size == stream_lanes

  var state = [[u64(0); stream_lanes]; 4]
  for k, rng in generators {
    (state[0][k], state[1][k], state[2][k], state[3][k]) = rng.stand_in()
  }

  Streams { state, nearest: [u64.max_value(); stream_lanes] }
}

// If so, the lane's numbers may not be its generator's, and have to be drawn again from that.
pub inline fn Streams.is_in_doubt(self, lane: Size) -> Bool { @nearest[lane] <= doubt }

// Draws a number below `n` in each lane that wants one. The other lanes' numbers mean nothing.
pub inline fn Streams.below(edit self, n: Bound, is_wanted: fn(Size) -> Bool) -> Row {
  claim every k in 0..stream_lanes { result[k] < n }

  var numbers = [u64(0); stream_lanes]
  for k in 0..stream_lanes {
    (a, b, c, d) = (@state[0][k], @state[1][k], @state[2][k], @state[3][k])
    product = (((b *% 5).rotate_left(7) *% 9) >> 32) * u64(u32(n))
    numbers[k] = product >> 32
    @nearest[k] = min(@nearest[k], (product + doubt) & 0xffff_ffff)

    moves = is_wanted(k)
    @state[0][k] = if moves { a ^ d ^ b } else { a }
    @state[1][k] = if moves { b ^ c ^ a } else { b }
    @state[2][k] = if moves { c ^ a ^ (b <<% 17) } else { c }
    @state[3][k] = if moves { (d ^ b).rotate_left(45) } else { d }
  }

  numbers
}
