// What the director and the daemon tell each other about a slice.

import ./units { Cell }

// Tells the daemon to copy one slice.
pub data Order {
  disk: Int,
  // Counts the disk's orders, so that a retry differs from the order that it repeats.
  serial: Int,
  antenna: Int,
  band: Int,
  // The samples from `first_sample` up to `end_sample`, which isn't included.
  first_sample: Int,
  end_sample: Int,
  ordered_at: Int,
  // The copy is whole if it ends at this time or before. Lengthening the memory doesn't move it.
  deadline: Int,
}

// How a copy ended.
pub type Outcome =
  // It's on the disk.
  | copied
  // Nothing was kept, and the slice may be ordered again.
  | try_again
  // Nothing was kept, and there's no point in trying again.
  | failed

// What became of a slice.
pub type Fate =
  | saved
  // It's being copied, or hasn't been overwritten yet.
  | pending
  // It was overwritten with no copy made.
  | lost_overwritten
  // Its copy ended after the order's deadline, so it can't be trusted.
  | lost_copied_late
  | lost_copy_failed

// A slice, as claims name it.
pub data Piece { antenna: Int, cell: Cell }

pub spec fn Order.is_for(self, piece: Piece) -> Bool {
  @antenna == piece.antenna
    and @band == piece.cell.band
    and @first_sample == piece.cell.first_sample
}
