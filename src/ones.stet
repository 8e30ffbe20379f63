// Iterates over the positions of a word's set bits.

pub type Ones { rest: u64 }

pub fn ones(word: u64) -> Ones { Ones { rest: word } }

pub Ones is Iterator {
  fn next(edit self) -> Int? {
    if @rest == 0 { return none }
    at = @rest.trailing_zeros()
    @rest &= @rest - 1
    at
  }
}

expect ones(0).list().is_empty() and ones(0b1010 | (1 << 63)).list() == [1, 3, 63]
