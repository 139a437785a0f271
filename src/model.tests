// A plain model of a rig, written from README.md. It calls none of the server's code.

// The channels are on for `length` instants.
pub data Period { length: Int, channels: List<Int> }

pub data Rig { width: Int, periods: List<Period> }

pub fn Rig.length(self) -> Int { @periods.sum(period => period.length) }

// Returns none if the channel was off.
pub fn Rig.sample(self, channel: Int, instant: Int) -> List<u8>? {
  var start = 0
  for period in @periods {
    if start <= instant < start + period.length and period.channels.has(channel) {
      return @voltage(channel, instant)
    }

    start += period.length
  }

  none
}

// Channel 0 is grounded, so that real zeros can be told from gaps. The others look random.
fn Rig.voltage(self, channel: Int, instant: Int) -> List<u8> {
  noise = u64((instant * 4_099 + 1) * channel) *% 0x9e37_79b9_7f4a_7c15
  noise.be_bytes()[..@width]
}

// The bytes that the rig uploads.
pub fn Rig.stream(self) -> List<u8> {
  var out = List<u8>(), start = 0
  for period in @periods {
    end = start + period.length
    out.extend(header_bytes(u64(start), u64(end), period.channels))
    for instant in start..end {
      for channel in period.channels { out.extend(@voltage(channel, instant)) }
    }

    start = end
  }

  out
}

pub fn header_bytes(start: u64, end: u64, channels: [Int]) -> List<u8> {
  var out = List<u8>()
  out.put_le64(start)
  out.put_le64(end)
  out.put_le16(u16(channels.size))
  for channel in channels { out.put_le16(u16(channel)) }
  out
}

// ## Generated rigs and cuts

// There are few, so that they often go off and come back.
pub const drawn_channels: List<Int> = [0, 1, 300, 4_095]

pub type Pick = Int where 0 <= it < 4
pub type Length = Int where 0 <= it <= 9
pub data DrawnPeriod { length: Length, picks: List<Pick> }

pub fn drawn_rig(width: Int, drawn: [DrawnPeriod]) -> Rig {
  periods = drawn.map(period => Period {
    length: period.length,
    channels: Set.of(period.picks).keys().map(pick => drawn_channels[pick]),
  })

  Rig { width, periods }
}

pub type PieceSize = Int where 1 <= it <= 70

// Cuts the bytes into pieces, going round and round the sizes. With no sizes there's one piece.
pub fn cut(stream: [u8], sizes: [PieceSize]) -> List<List<u8>> {
  if sizes.is_empty() { return [stream] }
  var pieces = List<List<u8>>(), at = 0
  while at < stream.size {
    piece = stream[at..].first_items(sizes[pieces.size % sizes.size])
    pieces.push(piece)
    at += piece.size
  }

  pieces
}
