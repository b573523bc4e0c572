// The heap keeps memory that's freed, for later lists. One pass's buffers are of little use to a
// pass that has other sizes, and until they go back to the system they count toward the limit.
//
// There's no call to return them. But before the heap takes more from the system, it returns as
// much of what it has kept, oldest first, down to its last 8 MiB. Room that's never written takes
// no memory, so this asks for some. The sizes were measured, and test/memory_at_limit.py checks
// them.

// A list this large isn't kept once it's freed.
const sweeping_bytes = 40 << 20

// One of this size is, and so takes the place of those last 8 MiB.
const filler_bytes = 16 << 20

// Returns what the heap has kept to the system. `freed` is about the most that it can be.
pub fn trim(freed: Int) {
  for _ in 0..=freed / sweeping_bytes { reserve_and_free(sweeping_bytes) }
  reserve_and_free(filler_bytes)
  reserve_and_free(sweeping_bytes)
}

fn reserve_and_free(bytes: Size) {
  var room = List<u8>()
  room.reserve(bytes)
}
