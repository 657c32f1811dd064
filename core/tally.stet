// What the checker says that a reset or a free took back.

// The live pieces that one allocator has handed out itself. An allocator among them is one piece,
// of its whole size, whatever is inside it.
pub data Tally { piece_count: Int, bytes: u64 }

pub const empty_tally = Tally { piece_count: 0, bytes: 0 }

Tally is Shown {
  fn text(self) -> Text {
    "{counted(u64(@piece_count), "piece")}, {counted(@bytes, "byte")}"
  }
}

// `with_noun` would put commas in the number.
pub fn counted(count: u64, noun: Str) -> Text {
  "{count} {noun}{if count == 1 { "" } else { "s" }}"
}
