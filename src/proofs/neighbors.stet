// The lemmas of neighbors.stet.

part of neighbors

// What filling or emptying one of the frame's cells does to the list of them.
proof fn toggling(mask: Mask, at: Int, earlier: Int) {
  (cells, bits) = (mask_cells(mask), bits_of(mask))

  require 0 <= at < frame_size,
    0 <= earlier <= bits.size,
    every slot, bit in bits { (slot < earlier) == (bit < at) }

  toggled = mask ^ (u16(1) <<% at)

  claim (bits.get(earlier) == at) == has_bit(mask, at)
  claim if has_bit(mask, at) {
    cells[earlier] == frame_cell(at) and mask_cells(toggled) == cells.without(earlier)
  } else {
    mask_cells(toggled) == cells[..earlier] + [frame_cell(at)] + cells[earlier..]
  }

  prove (bits.get(earlier) == at) == has_bit(mask, at)
  prove every bit in 0..64 { has_bit(toggled, bit) == (has_bit(mask, bit) != (bit == at)) }
  expected = if has_bit(mask, at) {
    bits.without(earlier)
  } else {
    bits[..earlier] + [at] + bits[earlier..]
  }

  prove every slot, bit in bits {
    bit == at
      or expected[
        if slot < earlier { slot } else if has_bit(mask, at) { slot - 1 } else { slot + 1 }
      ] == bit
  }

  prove has_bit(mask, at) or expected[earlier] == at
  bits_are_these(toggled, expected)
}
