// Iterates over the positions of a word's set bits.

pub type Ones { pub readonly rest: u64 }

pub fn ones(word: u64) -> Ones { Ones { rest: word } }

pub Ones is Iterator {
  fn next(edit self) -> Int? {
    claim if result is some(at) {
      has_bit(old @rest, at) and every k in 0..at { not has_bit(old @rest, k) }
    } else {
      every k in 0..64 { not has_bit(old @rest, k) }
    }

    claim every k in 0..64 { has_bit(@rest, k) == (has_bit(old @rest, k) and result != k) }

    if @rest == 0 { return none }
    at = @rest.trailing_zeros()
    @rest &= @rest - 1
    at
  }
}

expect ones(0).list().is_empty() and ones(0b1010 | (1 << 63)).list() == [1, 3, 63]
