// The names and numbers that describe a recording. Each one's range is part of its type, so it's
// checked once, where it's read.

pub const max_channels = 4_096

pub type Channel = u16 where it < max_channels

// A count of sampling ticks since the recording began.
pub type Instant = Int where 0 <= it

// The number of bytes in one sample. The server never looks inside a sample.
pub type Width = Int where 1 <= it <= 8

pub type Name = Text where is_name(it)

fn is_name(text: Str) -> Bool {
  1 <= text.size <= 200
    and text.bytes.all(c => c is 'a'..='z' | 'A'..='Z' | '0'..='9' | '-' | '_' | '.')
}
