// A pair of a join, in one word: a place in a block on the left, and a position on the right.

// A block has at most 2^place_bits places, so that each also fits in a u16.
pub const place_bits = 16

pub type Link { word: Int }

// The link to this position, from place 0.
pub inline fn Link.to(position: Int) -> Link {
  claim result.place() == 0 and result.position() == position

  Link { word: position << place_bits }
}

// The link has to be from place 0, so that a loop can shift each position only once.
pub inline fn Link.from(self, place: Int) -> Link {
  claim if @place() == 0 and 0 <= place < 1 << place_bits {
    result.place() == place and result.position() == @position()
  }

  Link { word: @word | place }
}

pub inline fn Link.place(self) -> Int { @word & ((1 << place_bits) - 1) }

pub inline fn Link.position(self) -> Int { @word >> place_bits }
