// Laws that users rely on, and that are about more than one call. Stet looks for them under this
// name. The folder proofs/ has no laws, and only helps the prover with claims that are made
// elsewhere. This isn't a `pub module`, so users can't import it.

import leb128
import ./chunkchain { ByteOrder, Chain, CountKind, Width }
import ./reader { Reader }
import ./verdict { Verdict }

// Whether a field's outcome still stands. Only an incomplete one may change.
spec fn stands(earlier: Verdict, later: Verdict) -> Bool {
  earlier is :failed(:incomplete) or later == earlier
}

// A field that's whole or refused stays that way whatever arrives next. So it makes no difference
// how many of the bytes have arrived when it's tried.
pub proof fn later_bytes_change_nothing(
  rest: [u8],
  later: [u8],
  given: [u8],
  kind: CountKind,
  number: Int,
) {
  spec all = rest + later
  claim stands(verdict.for_bytes(rest, number), verdict.for_bytes(all, number))
  claim stands(verdict.for_integer(rest, number), verdict.for_integer(all, number))
  claim stands(verdict.for_literal(rest, given), verdict.for_literal(all, given))
  claim stands(verdict.for_varint(rest), verdict.for_varint(all))
  claim stands(verdict.for_counted(rest, kind, number), verdict.for_counted(all, kind, number))
  claim stands(
    verdict.for_delimited(rest, given, number),
    verdict.for_delimited(all, given, number),
  )

  chunkchain.appears_in_part(all, 0, rest, given)
}

// Each of these writes before any chain, and reads back the same value. Writing at the back is
// claimed to add the same bytes.

pub fn unsigned_reads_back(take chain: Chain, value: u64, width: Width, order: ByteOrder) -> Bool {
  claim result

  chain.prepend_unsigned(value, width, order) catch _ { return true }
  var fields = Reader(chain)
  (fields.unsigned(width, order) catch _ { return false }) == value and fields.place() == width
}

pub fn signed_reads_back(take chain: Chain, value: Int, width: Width, order: ByteOrder) -> Bool {
  claim result

  chain.prepend_signed(value, width, order) catch _ { return true }
  var fields = Reader(chain)
  (fields.signed(width, order) catch _ { return false }) == value and fields.place() == width
}

pub fn varint_reads_back(take chain: Chain, value: u64) -> Bool {
  claim result

  size = chain.size()
  chain.prepend_varint(value)
  proof starts_with_varint(chain.contents(), value)
  var fields = Reader(chain)
  (fields.varint() catch _ { return false }) == value and fields.place() == chain.size() - size
}

pub fn signed_varint_reads_back(take chain: Chain, value: Int) -> Bool {
  claim result

  size = chain.size()
  chain.prepend_signed_varint(value)
  proof starts_with_varint(chain.contents(), leb128.zigzag(value))
  var fields = Reader(chain)
  (fields.signed_varint() catch _ { return false }) == value
    and fields.place() == chain.size() - size
}

pub fn counted_reads_back(take chain: Chain, kind: CountKind) -> ProofOnly<Bool> {
  claim result

  spec body = chain.contents()
  size = chain.size()
  chain.prepend_size(kind) catch _ { return proof_only(true) }
  proof starts_with_varint(chain.contents(), u64(size))
  var fields = Reader(chain)
  field = fields.counted(kind, size) catch _ { return proof_only(false) }
  proof_only(field.contents() == body and fields.place() == chain.size())
}

proof fn starts_with_varint(bytes: [u8], value: u64) {
  spec written = leb128.encoding(value)
  claim if written.is_prefix_of(bytes) {
    verdict.for_varint(bytes) == :whole(written.size)
      and verdict.count_in(bytes[..written.size], :varint) == value
  }

  if written.is_prefix_of(bytes) { leb128.reads_back(bytes, value) }
}
