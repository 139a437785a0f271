// A scene's clients are all on this machine, where wrong tokens aren't counted. These tests sign in
// from the Internet, where tokens of under 16 bytes can be locked out.
import fake_net { FakeNet, Network }
import system { FakeEnv, FakeLog }

const long_token = "0123456789abcdef"

with Env = FakeEnv {
  vars: Map.of_pairs([
    ("UPLOADERS", "rig:up,bo:both,cy:{long_token}"),
    ("ANALYSTS", "ann:down,bo:both"),
  ]),
},
  Log = FakeLog {},
  Network = fake_net.new_fake_network(fake_net.no_faults),
  Net, Dns = FakeNet {}

// Gives the tokens in turn, from one public address.
fn roles_of(given: [Str]) -> List<Role> {
  tokens = tokens_from_env()
  server = net.listen("127.0.0.1", 8090)
  fake_net.at(fake_net.nth_address(1))
  client = net.connect("127.0.0.1", 8090)
  :ok(socket) = Net.accept(server) else panic("the client has connected")
  given.map(token => tokens.role_of(socket, token))
}

test "a remote rig can sign in again and again" {
  expect roles_of(List.filled(40, "up")) == List.filled(40, Role.uploader)
}

table Attempt | token: Str | role: Role {
  uploader    | "up"       | :uploader
  analyst     | "down"     | :analyst
  both        | "both"     | :analyst
  guess       | "guess"    | :stranger
}

type Repeats = Int where 1 <= it <= 40

test "an address is locked out by 30 wrong tokens, and by nothing else" (
  bursts: List<(Attempt, Repeats)>,
) {
  attempts = bursts.first_items(6).flat_map(((attempt, repeats)) => List.filled(repeats, attempt))
  var guesses = 0
  for i, role in roles_of(attempts.map(attempt => attempt.token)) {
    expect role == if guesses < 30 { attempts[i].role } else { :stranger }
    if attempts[i] is :guess { guesses += 1 }
  }
}

test "other people's guesses don't lock out a long token" {
  expect roles_of(List.filled(40, "guess"[..]) + [long_token]).last() == :uploader
}
