// Plays the adviser and the gateways, for the tests in this folder.
import codec
import sha256
import server/scenarios { udp_connect_to, write_bytes }
import ../main { token }

pub const now = 1_803_891_600  // Every scenario begins at 2027-03-01 09:00 UTC.
pub const two_panels = "0 180/30/400 180/30/400"

// Logs in on a new connection, sends one request and returns its reply.
pub fn ask(request: Str, connection: Str = "adviser") -> Text {
  reply = write_bytes(connection, "LOGIN {token}\n{request}\n", 10s).bytes().utf8_lossy()
  scenarios.close(connection)
  reply.trim_prefix("OK\n").trim_end()
}

// Returns the key in a reply to ROOF or REKEY.
pub fn key_in(reply: Str) -> Text {
  key = reply.strip_prefix("OK ") else panic("the reply is {reply}")
  expect key.size == 32
  key
}

// Signs a datagram and sends it. Returns the reply, which is empty if there wasn't one.
pub fn send(key: Str, text: Str, gateway: Str = "gateway") -> Text {
  udp_connect_to(gateway, 8091)
  datagram = "{codec.hex(sha256.hmac_bytes(key, text))} {text}"
  write_bytes(gateway, datagram, 10s).bytes().utf8_lossy().trim_end()
}

pub fn send_all(key: Str, datagrams: [Text]) {
  for datagram in datagrams { expect send(key, datagram).starts_with("OK ") }
}

pub fn obstacles_in(report: Str) -> List<Str> {
  report.lines().filter(line => line.starts_with("obstacle "))
}
