// The names and numbers that describe a recording. Each one's range is part of its type, so it's
// checked once, where it's read.

pub const max_channels = 4_096

pub type Channel = u16 where it < max_channels

// A count of sampling ticks since the recording began.
pub type Instant = Int where 0 <= it

// The number of bytes in one sample. The server never looks inside a sample.
pub type Width = Int where 1 <= it <= 8

pub type Name = Text where is_name(it)

fn is_name(text: Str) -> Bool {
  1 <= text.size <= 200
    and text.bytes.all(c => c is 'a'..='z' | 'A'..='Z' | '0'..='9' | '-' | '_' | '.')
}

pub type Count = Int where 0 <= it

// What a recording is stored under. A name may change, or pass to another recording, but an id
// never does. It's short, since it's in every block's key and the store keeps some keys in memory.
pub type Id = distinct Text

// An id is text that begins with this, since it shares its tables with earlier versions' ids. No
// name has this character, and it sorts after them all.
pub const number_mark = "~"

// Recordings are numbered in the order that they're created.
pub fn Id.numbered(number: Count) -> Id {
  claim result.prefix() == number_mark and result.number() == number

  Id("{number_mark} {number}")
}

// An id's two words. No two ids that are made here have both in common.
pub fn Id.prefix(self) -> Text { Text(self).cut(' ').0 }

pub spec fn Id.number(self) -> Int { Text(self).cut(' ').1?.parse_digits(10) else 0 }

// ## Earlier versions' ids

// Earlier versions made an id from the name that the recording was created with. A space sorts
// before anything in a name, so these are in their names' order.
pub fn Id.from_first_name(name: Name, times_freed: Count) -> Id {
  claim result.prefix() == name and result.number() == times_freed

  Id(if times_freed == 0 { name } else { "{name} {times_freed}" })
}

// This sorts after all of the ids that were made from the name, and before any later name's.
pub fn Id.just_after(name: Name) -> Id { Id("{name}!") }
