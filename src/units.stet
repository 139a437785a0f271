// The names and numbers that describe a recording. Each one's range is part of its type, so it's
// checked once, where it's read.

pub const max_channels = 4_096

pub type Channel = u16 where it < max_channels

// A count of sampling ticks since the recording began.
pub type Instant = Int where 0 <= it

// The number of bytes in one sample. The server never looks inside a sample.
pub type Width = Int where 1 <= it <= 8

pub type Name = Text where is_name(it)

fn is_name(text: Str) -> Bool {
  1 <= text.size <= 200
    and text.bytes.all(c => c is 'a'..='z' | 'A'..='Z' | '0'..='9' | '-' | '_' | '.')
}

// The number of times that a name has been freed, by deleting or renaming its recording.
pub type Generation = Int where 0 <= it

// What a recording is stored under. A name may change, or pass to another recording, but an id
// never does. It's short, since it's in every block's key and the store keeps some keys in memory.
pub type Id = distinct Text

// Recordings are numbered as if they were the generations of this. It sorts after every name.
pub const numbering = "~"

pub fn Id.numbered(number: Generation) -> Id {
  claim result.name() == numbering and result.generation() == number

  Id("{numbering} {number}")
}

// Earlier versions made the id from the name that the recording was created with, and their rows
// haven't moved. A space sorts before anything in a name, so these are in their names' order.
pub fn Id.for_name(name: Name, generation: Generation) -> Id {
  // So no two recordings ever have the same id.
  claim result.name() == name and result.generation() == generation

  Id(if generation == 0 { name } else { "{name} {generation}" })
}

// This sorts after all of the name's ids, and before those of any later name.
pub fn Id.just_after(name: Name) -> Id { Id("{name}!") }

pub fn Id.name(self) -> Text { Text(self).cut(' ').0 }

pub spec fn Id.generation(self) -> Int { Text(self).cut(' ').1?.parse_digits(10) else 0 }
