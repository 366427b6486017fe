// The texts that callers choose.

const name_characters =
  ascii_set_where(c => c is 'a'..='z' | 'A'..='Z' | '0'..='9' | '-' | '_' | '.' | '@')

// The id of a call, a participant or a stream.
pub type Name = Text
  where 1 <= it.size <= 64 and it.bytes.all(byte => name_characters.has(byte)),
    "must be 1 to 64 letters, digits or - _ . @"

// A region or a client version.
pub type Label = Text where 1 <= it.size <= 64, "must be 1 to 64 bytes long"
