// The wording that spans, tallies and surveys share.

// Returns "1 byte" or "4096 bytes". `with_noun` would put commas in the number.
pub fn counted(count: u64, noun: Str) -> Text {
  "{count} {noun}{if count == 1 { "" } else { "s" }}"
}
