// Puts integers and varints at either end of a chain. Their bytes count as copies that were asked
// for.

part of chunkchain

// An integer is outside the range of the `width` bytes that it was to be written in.
pub data DoesNotFit { value: i128, width: Width }

DoesNotFit is Shown {
  fn text(self) -> Text {
    "{@value} doesn't fit in {Int(@width).with_noun("byte", "bytes")}"
  }
}

pub fn Chain.append_unsigned(edit self, value: u64, width: Width, order: ByteOrder) fails DoesNotFit
    uses Random {
  claim succeeds == fits_unsigned(value, width)
  claim if succeeds {
    @has_appended(old self, width) and number_in(@contents()[old @size()..], order) == value
  } else {
    identical(self, old self)
  }

  @append_copy(unsigned_bytes(value, width, order)[..width])
}

pub fn Chain.prepend_unsigned(edit self, value: u64, width: Width, order: ByteOrder)
    fails DoesNotFit uses Random {
  claim succeeds == fits_unsigned(value, width)
  claim if succeeds {
    @has_prepended(old self, width) and number_in(@contents()[..width], order) == value
  } else {
    identical(self, old self)
  }

  @prepend_copy(unsigned_bytes(value, width, order)[..width])
}

// Writes an integer in two's complement.
pub fn Chain.append_signed(edit self, value: Int, width: Width, order: ByteOrder) fails DoesNotFit
    uses Random {
  claim succeeds == fits_signed(value, width)
  claim if succeeds {
    @has_appended(old self, width)
      and twos_complement(number_in(@contents()[old @size()..], order), width) == value
  } else {
    identical(self, old self)
  }

  @append_unsigned(signed_bits(value, width), width, order)
}

pub fn Chain.prepend_signed(edit self, value: Int, width: Width, order: ByteOrder) fails DoesNotFit
    uses Random {
  claim succeeds == fits_signed(value, width)
  claim if succeeds {
    @has_prepended(old self, width)
      and twos_complement(number_in(@contents()[..width], order), width) == value
  } else {
    identical(self, old self)
  }

  @prepend_unsigned(signed_bits(value, width), width, order)
}

// Writes a varint in its shortest form.
pub fn Chain.append_varint(edit self, value: u64) uses Random {
  claim @contents() == old @contents() + leb128.encoding(value)
  claim @has_counted_writing(old self)

  @append_copy(varint_bytes(value))
}

pub fn Chain.prepend_varint(edit self, value: u64) uses Random {
  claim @contents() == leb128.encoding(value) + old @contents()
  claim @has_counted_writing(old self)

  @prepend_copy(varint_bytes(value))
}

// Writes a varint in zigzag form, which counts 0, -1, 1, -2 and so on.
pub fn Chain.append_signed_varint(edit self, value: Int) uses Random {
  claim @contents() == old @contents() + leb128.encoding(leb128.zigzag(value))
  claim @has_counted_writing(old self)

  @append_varint(leb128.zigzag(value))
}

pub fn Chain.prepend_signed_varint(edit self, value: Int) uses Random {
  claim @contents() == leb128.encoding(leb128.zigzag(value)) + old @contents()
  claim @has_counted_writing(old self)

  @prepend_varint(leb128.zigzag(value))
}

// Puts the chain's size before it, which makes it a counted field.
pub fn Chain.prepend_size(edit self, kind: CountKind) fails DoesNotFit uses Random {
  claim succeeds == (kind is not :fixed(width, _) or fits_unsigned(old @size(), width))
  claim if succeeds {
    match kind {
      :fixed(width, order) =>
        @has_prepended(old self, width) and number_in(@contents()[..width], order) == old @size()
      :varint => @contents() == leb128.encoding(old @size()) + old @contents()
        and @has_counted_writing(old self)
    }
  } else {
    identical(self, old self)
  }

  match kind {
    :fixed(width, order) => @prepend_unsigned(u64(@size()), width, order)
    :varint => @prepend_varint(u64(@size()))
  }
}

fn varint_bytes(value: u64) -> List<u8> {
  claim result == leb128.encoding(value)

  var bytes = List<u8>()
  bytes.reserve(leb128.max_size)
  leb128.put(edit bytes, value)
  bytes
}

// Returns an array that starts with the integer's bytes.
fn unsigned_bytes(value: u64, width: Width, order: ByteOrder) -> [u8; 8] fails DoesNotFit {
  claim succeeds == fits_unsigned(value, width)
  claim if succeeds { number_in(result[..width], order) == value }

  if number_in_low_bytes(value, width, :little) != value { fail DoesNotFit { value, width } }
  number_in_low_bytes(value, width, order).le_bytes()
}

// Returns the unsigned integer that has the same bytes.
fn signed_bits(value: Int, width: Width) -> u64 fails DoesNotFit {
  claim succeeds == fits_signed(value, width)
  claim if succeeds {
    fits_unsigned(result, width) and twos_complement(result, width) == value
  }

  bits = number_in_low_bytes(u64.wrap(value), width, :little)
  if sign_extended(bits, width) != value { fail DoesNotFit { value, width } }
  bits
}

pub spec fn fits_unsigned(value: Int, width: Width) -> Bool { 0 <= value < (1 << (8 * width)) }

pub spec fn fits_signed(value: Int, width: Width) -> Bool {
  -(1 << (8 * width - 1)) <= value < (1 << (8 * width - 1))
}

pub spec fn Chain.has_appended(self, earlier: Chain, count: Int) -> Bool {
  @size() == earlier.size() + count
    and @contents()[..earlier.size()] == earlier.contents()
    and @has_counted_writing(earlier)
}

pub spec fn Chain.has_prepended(self, earlier: Chain, count: Int) -> Bool {
  @size() == earlier.size() + count
    and @contents()[count..] == earlier.contents()
    and @has_counted_writing(earlier)
}

// The new bytes are counted, and there's no room in the count for a piece above the threshold too.
pub spec fn Chain.has_counted_writing(self, earlier: Chain) -> Bool {
  written = @size() - earlier.size()
  written <= @copied() - earlier.copied() <= max(written, @threshold())
}
