// Parses requests and formats replies. README.md describes the protocol.
import ./recording { Recording }
import ./units { Name, Width }

pub const max_piece_size = 1 << 20

pub type PieceSize = Int where 0 <= it <= max_piece_size

pub type Request =
  | create(name: Name, width: Width)
  | piece(name: Name, offset: Size, size: PieceSize, checksum: u32)
  | status(name: Name)

pub fn parse(line: [u8]) -> Request? {
  match (try line.utf8()).words().list() {
    ["CREATE", name, width] => :create(try Name.of(name), try Width.of(try number(width)))
    ["PIECE", name, offset, size, checksum] => :piece(
      try Name.of(name),
      try Size.of(try number(offset)),
      try PieceSize.of(try number(size)),
      try u32.of(try number(checksum)),
    )
    ["STATUS", name] => :status(try Name.of(name))
    else => none
  }
}

fn number(word: Str) -> Int? { word.parse_digits(10) }

pub fn status_line(recording: Recording) -> Text {
  Recording { decoder, received, checksum, .. } = recording
  "OK {decoder.width} {received} {checksum} {decoder.complete_until()}\n"
}
