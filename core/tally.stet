// What the checker says that a reset or a free took back.

import ./words { counted }

// The live pieces that one allocator has handed out itself. An allocator among them is one piece,
// of its whole size, whatever is inside it.
pub data Tally { piece_count: Int, bytes: u64 }

pub const empty_tally = Tally { piece_count: 0, bytes: 0 }

Tally is Shown {
  fn text(self) -> Text {
    "{counted(u64(@piece_count), "piece")}, {counted(@bytes, "byte")}"
  }
}
