// Puts integers at either end of a chain. Their bytes are copies that the user has asked for.

part of chunkchain

// An integer is outside the range of the `width` bytes that it was to be written in.
pub data DoesNotFit { value: i128, width: Width }

DoesNotFit is Shown {
  fn text(self) -> Text {
    "{@value} doesn't fit in {Int(@width).with_noun("byte", "bytes")}"
  }
}

pub fn Chain.append_unsigned(edit self, value: u64, width: Width, order: ByteOrder) fails DoesNotFit
    uses Random {
  @append_copy(unsigned_bytes(value, width, order)[..width])
}

pub fn Chain.prepend_unsigned(edit self, value: u64, width: Width, order: ByteOrder)
    fails DoesNotFit uses Random {
  @prepend_copy(unsigned_bytes(value, width, order)[..width])
}

// Writes an integer in two's complement.
pub fn Chain.append_signed(edit self, value: Int, width: Width, order: ByteOrder) fails DoesNotFit
    uses Random {
  @append_unsigned(signed_bits(value, width), width, order)
}

pub fn Chain.prepend_signed(edit self, value: Int, width: Width, order: ByteOrder) fails DoesNotFit
    uses Random {
  @prepend_unsigned(signed_bits(value, width), width, order)
}

// Returns an array that starts with the integer's bytes.
fn unsigned_bytes(value: u64, width: Width, order: ByteOrder) -> [u8; 8] fails DoesNotFit {
  if number_in_low_bytes(value, width, :little) != value { fail DoesNotFit { value, width } }
  number_in_low_bytes(value, width, order).le_bytes()
}

// Returns the unsigned integer that has the same bytes.
fn signed_bits(value: Int, width: Width) -> u64 fails DoesNotFit {
  bits = number_in_low_bytes(u64.wrap(value), width, :little)
  if sign_extended(bits, width) != value { fail DoesNotFit { value, width } }
  bits
}
