// Iterates over the positions of a word's set bits.

pub type Ones { pub readonly rest: u64 }

pub fn ones(word: u64) -> Ones { Ones { rest: word } }

// The positions of a word's set bits, in order.
pub spec fn bits_of(word: u64) -> [Int] {
  opaque

  decreases word

  claim result.size == word.count_ones()
  claim every at in result { has_bit(word, at) }
  claim every at in 0..64 { not has_bit(word, at) or result.has(at) }
  claim every later in 0..result.size {
    every earlier in 0..later { result[earlier] < result[later] }
  }

  if word == 0 { return [] }
  without_lowest_bit(word)
  [word.trailing_zeros()] + bits_of(word & (word - 1))
}

pub proof fn without_lowest_bit(word: u64) {
  require word != 0

  claim (word & (word - 1)).count_ones() == word.count_ones() - 1
  claim has_bit(word, word.trailing_zeros()) and (word & (word - 1)) < word
  claim every at in 0..64 {
    has_bit(word & (word - 1), at) == (has_bit(word, at) and at > word.trailing_zeros())
  }

  claim every at in 0..64 { not has_bit(word, at) or at >= word.trailing_zeros() }
}

pub proof fn bits_are_these(word: u64, bits: [Int]) {
  require every later in 0..bits.size {
    every earlier in 0..later { bits[earlier] < bits[later] }
  }

  require (every at in bits { has_bit(word, at) })
    and every at in 0..64 { not has_bit(word, at) or bits.has(at) }
  decreases word

  claim bits_of(word) == bits

  if word != 0 {
    without_lowest_bit(word)
    prove bits.has(word.trailing_zeros())
    prove bits[0] == word.trailing_zeros()
    bits_are_these(word & (word - 1), bits[1..])
  }
}

pub spec fn Ones.remaining(self) -> [Int] { bits_of(@rest) }

pub Ones is Iterator {
  fn next(edit self) -> Int? {
    claim if result is some(at) {
      has_bit(old @rest, at) and every k in 0..at { not has_bit(old @rest, k) }
    } else {
      every k in 0..64 { not has_bit(old @rest, k) }
    }

    claim every k in 0..64 { has_bit(@rest, k) == (has_bit(old @rest, k) and result != k) }
    claim (old self).remaining() == if result is some(at) { [at] + @remaining() } else { [] }

    if @rest == 0 { return none }
    at = @rest.trailing_zeros()
    @rest &= @rest - 1
    at
  }
}

expect ones(0).list().is_empty() and ones(0b1010 | (1 << 63)).list() == [1, 3, 63]
