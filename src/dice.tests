// The model's random numbers. This is written from the published algorithms (prng.di.unimi.it), and
// doesn't use the library's, so the model notices if the library's numbers ever change.

const golden_gamma: u64 = 0x9e37_79b9_7f4a_7c15

fn split_mix(state: u64) -> u64 {
  once = (state ^ (state >> 30)) *% 0xbf58_476d_1ce4_e5b9
  twice = (once ^ (once >> 27)) *% 0x94d0_49bb_1331_11eb
  twice ^ (twice >> 31)
}

// xoshiro256**
pub data Dice { words: List<u64> }

// Each stream starts from the next four numbers that SplitMix64 gives for the seed.
pub fn Dice.new(seed: Int, stream: Int) -> Dice {
  Dice {
    words: List.filled_by(4, i => split_mix(u64(seed) +% u64(4 * stream + i + 1) *% golden_gamma)),
  }
}

fn Dice.next(edit self) -> u64 {
  (w, x, y, z) = (@words[0], @words[1], @words[2], @words[3])
  @words = [w ^ z ^ x, x ^ y ^ w, y ^ w ^ (x <<% 17), (z ^ x).rotate_left(45)]
  (x *% 5).rotate_left(7) *% 9
}

// Lemire's method, which throws away the few draws that would favor some results.
pub fn Dice.below(edit self, limit: Int) -> Int {
  sides = u64(limit)
  loop {
    drawn = @next()
    if drawn *% sides >= (u64(0) -% sides) % sides { return Int(drawn.mul_high(sides)) }
  }
}

test "the dice give the published numbers" {
  expect Dice(0, 0).words[0] == 0xe220_a839_7b1d_cdaf

  var dice = Dice { words: [1, 2, 3, 4] }
  published: List<u64> = [11_520, 0, 1_509_978_240, 1_215_971_899_390_074_240]
  for number in published { expect dice.next() == number }
}
