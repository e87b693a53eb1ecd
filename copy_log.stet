// The size of each copy that's been made. Only proofs read it, so a build keeps nothing in it.
//
// A copy is logged on the line that makes it, and the copier is proved to count what's logged.

pub type CopyLog { pub readonly sizes: ProofOnly<List<Size>> = proof_only([]) }

pub inline fn CopyLog.new() -> CopyLog { CopyLog {} }

pub inline fn CopyLog.add(edit self, copied: [u8]) { @sizes = proof_only(@sizes + [copied.size]) }

pub inline fn CopyLog.add_all(edit self, other: CopyLog) {
  @sizes = proof_only(@sizes + other.sizes)
}

pub spec fn CopyLog.count_above(self, threshold: Int) -> Int {
  @sizes.count(size => size > threshold)
}
