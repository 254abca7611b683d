const key = "0123456789abcdef0123456789abcdef"

// OpenSSL made this signature.
const signature = "1161c0292e570116104f0c3e7151facb6296796de9c13ca644629ee2e3f51853"
const example = "{signature} elm 1803891600 135.04 22.5 20000 - 0"

fn read_sample(datagram: [u8]) -> Sample? { parse(datagram)?.open(key)?.sample() }

fn sign(text: Str) -> Text { "{codec.hex(sha256.hmac_bytes(key, text))} {text}" }

test "a signed datagram gives its sample, with or without a newline" {
  expect read_sample(example + each("", "\n"))
    == Sample { sun: Sun { azimuth: 1350, height: 225 }, outputs: [20_000, none, 0] }
}

test "changing any byte spoils a datagram" {
  var bytes = copy example.bytes
  bytes[each(0..example.size)] ^= 1
  expect read_sample(bytes) is none
}

test "another key doesn't open it" {
  expect parse(example) is some(envelope) and envelope.open("f".repeat(32)) is none
}

test "an azimuth of 360 degrees is north" {
  expect read_sample(sign("elm 0 {each("359.96", "360")} 90 1"))?.sun.azimuth == 0
}

test "a field that's missing or out of range spoils a datagram" {
  text = each(
    "elm 1 180 45 1",
    "elm -300 180 45 1",
    "elm 0 360.1 45 1",
    "elm 0 NaN 45 1",
    "elm 0 180 -0.01 1",
    "elm 0 180 90.1 1",
    "elm 0 180 45 -1",
    "elm 0 180 45 1000000",
    "elm 0 180 45 1.5",
    "elm 0 180",
  )
  expect read_sample(sign(text)) is none
}

test "the largest roof's datagram fits" {
  outputs = " 999999".repeat(roofs.max_panels)
  expect sign("{"a".repeat(32)} 99999999900 359.999999 89.999999{outputs}\r\n").size <= max_size
}

test "no datagram makes the parser panic" (bytes: [u8], text: Str) {
  _ = read_sample(bytes)
  _ = read_sample(sign("elm 0 {text}"))
}
