// The sums that only their types bound. An overflow is the one way that a chain panics.

pub inline fn checked_size(sum: Int) -> Size { Size.of(sum) else too_large() }

// For the count of copies, which goes on growing for as long as a chain lives.
pub inline fn running_sum(total: Int, more: Int) -> Int { total.checked_add(more) else too_large() }

pub fn too_large() -> never {
  panic("a chain holds at most 2^56 bytes, and at most 2^63 are copied for it")
}
