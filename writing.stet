// Puts integers and varints at either end of a chain. Their bytes count as copies that were asked
// for.

part of chunkchain

// An integer is outside the range of the `width` bytes that it was to be written in.
pub data DoesNotFit { value: i128, width: Width }

DoesNotFit is Shown {
  fn text(self) -> Text {
    "{@value} doesn't fit in {Int(@width).with_noun("byte", "bytes")}"
  }
}

pub fn Chain.append_unsigned(edit self, value: u64, width: Width, order: ByteOrder) fails DoesNotFit
    uses Random {
  @append_copy(unsigned_bytes(value, width, order)[..width])
}

pub fn Chain.prepend_unsigned(edit self, value: u64, width: Width, order: ByteOrder)
    fails DoesNotFit uses Random {
  @prepend_copy(unsigned_bytes(value, width, order)[..width])
}

// Writes an integer in two's complement.
pub fn Chain.append_signed(edit self, value: Int, width: Width, order: ByteOrder) fails DoesNotFit
    uses Random {
  @append_unsigned(signed_bits(value, width), width, order)
}

pub fn Chain.prepend_signed(edit self, value: Int, width: Width, order: ByteOrder) fails DoesNotFit
    uses Random {
  @prepend_unsigned(signed_bits(value, width), width, order)
}

// Writes a varint in its shortest form.
pub fn Chain.append_varint(edit self, value: u64) uses Random { @append_copy(varint_bytes(value)) }

pub fn Chain.prepend_varint(edit self, value: u64) uses Random {
  @prepend_copy(varint_bytes(value))
}

// Writes a varint in zigzag form, which counts 0, -1, 1, -2 and so on.
pub fn Chain.append_signed_varint(edit self, value: Int) uses Random {
  @append_varint(leb128.zigzag(value))
}

pub fn Chain.prepend_signed_varint(edit self, value: Int) uses Random {
  @prepend_varint(leb128.zigzag(value))
}

// Puts the chain's size before it, which makes it a counted field.
pub fn Chain.prepend_size(edit self, kind: CountKind) fails DoesNotFit uses Random {
  match kind {
    :fixed(width, order) => @prepend_unsigned(u64(@size()), width, order)
    :varint => @prepend_varint(u64(@size()))
  }
}

fn varint_bytes(value: u64) -> List<u8> {
  var bytes = List<u8>()
  bytes.reserve(leb128.max_size)
  leb128.put(edit bytes, value)
  bytes
}

// Returns an array that starts with the integer's bytes.
fn unsigned_bytes(value: u64, width: Width, order: ByteOrder) -> [u8; 8] fails DoesNotFit {
  if number_in_low_bytes(value, width, :little) != value { fail DoesNotFit { value, width } }
  number_in_low_bytes(value, width, order).le_bytes()
}

// Returns the unsigned integer that has the same bytes.
fn signed_bits(value: Int, width: Width) -> u64 fails DoesNotFit {
  bits = number_in_low_bytes(u64.wrap(value), width, :little)
  if sign_extended(bits, width) != value { fail DoesNotFit { value, width } }
  bits
}
