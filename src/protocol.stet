// Parses a line into a request. README.md describes the protocol.
import ./units { Name, Width }

pub type Request = | create(name: Name, width: Width)

pub fn parse(line: [u8]) -> Request? {
  match (try line.utf8()).words().list() {
    ["CREATE", name, width] => :create(try Name.of(name), try Width.of(try number(width)))
    else => none
  }
}

fn number(word: Str) -> Int? { word.parse_digits(10) }
