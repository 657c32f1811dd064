// The wording that spans, tallies and surveys share.

// Returns "1 byte" or "4096 bytes". `with_noun` would put commas in the number.
pub fn counted(count: u64, noun: Str) -> Text { "{count} {noun}{plural(count)}" }

// Returns the ending of a noun that follows this number.
pub inline fn plural(count: u64) -> Str {
  if count == 1 { "" } else { "s" }
}
