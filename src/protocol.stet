// Parses requests and formats replies. README.md describes the protocol.
import crc
import ./reading { Part }
import ./recording { Recording }
import ./units { Channel, Instant, Name, Width }

pub const max_piece_size = 1 << 20

pub type PieceSize = Int where 0 <= it <= max_piece_size

pub type Request =
  | auth(token: Text)
  | create(name: Name, width: Width)
  | piece(name: Name, offset: Size, size: PieceSize, checksum: u32)
  | finish(name: Name, size: Size, checksum: u32)
  | delete(name: Name, size: Size, checksum: u32)
  | rename(old_name: Name, new_name: Name)
  | status(name: Name)
  | list(after: Name?)
  | usage
  | channels(name: Name)
  | read(name: Name, channel: Channel, from: Instant, to: Instant)

pub fn parse(line: [u8]) -> Request? {
  match (try line.utf8()).words().list() {
    ["AUTH", token] => :auth(token)
    ["CREATE", name, width] => :create(try Name.of(name), try Width.of(try number(width)))
    ["PIECE", name, offset, size, checksum] => :piece(
      try Name.of(name),
      try Size.of(try number(offset)),
      try PieceSize.of(try number(size)),
      try u32.of(try number(checksum)),
    )
    ["FINISH", name, size, checksum] =>
      :finish(try Name.of(name), try Size.of(try number(size)), try u32.of(try number(checksum)))
    ["DELETE", name, size, checksum] =>
      :delete(try Name.of(name), try Size.of(try number(size)), try u32.of(try number(checksum)))
    ["RENAME", old_name, new_name] => :rename(try Name.of(old_name), try Name.of(new_name))
    ["STATUS", name] => :status(try Name.of(name))
    ["LIST"] => :list(none)
    ["LIST", after] => :list(some(try Name.of(after)))
    ["USAGE"] => :usage
    ["CHANNELS", name] => :channels(try Name.of(name))
    ["READ", name, channel, start, end] => {
      (from, to) = (try Instant.of(try number(start)), try Instant.of(try number(end)))
      if from > to { return none }
      :read(try Name.of(name), try Channel.of(try number(channel)), from, to)
    }
    else => none
  }
}

fn number(word: Str) -> Int? { word.parse_digits(10) }

pub fn status_line(recording: Recording) -> Text {
  Recording { decoder, received, checksum, .. } = recording
  phase = if recording.is_finished { "finished" } else { "open" }
  "OK {decoder.width} {received} {checksum} {decoder.complete_until()} {phase}\n"
}

pub fn list_line<T: Shown>(items: [T]) -> Text { "OK{items.map(item => " {item}").join("")}\n" }

pub fn add_part(edit reply: List<u8>, part: Part) {
  match part {
    :gap(start, end) => reply.extend("GAP {start} {end}\n")
    :samples(stretch) => {
      checksum = crc.crc32(0, stretch.samples)
      reply.extend("DATA {stretch.start} {stretch.end} {stretch.samples.size} {checksum}\n")
      reply.extend(stretch.samples)
    }
  }
}
