// Reads a gateway's datagram, which is `SIGNATURE ROOF TIME AZIMUTH HEIGHT OUTPUT…`.
import codec
import sha256
import ./roofs { RoofName }
import ./samples { Azimuth, Height, Output, Sample, StartTime, Sun }

pub const max_size = 1_232

// Nothing in it can be trusted until it has been opened.
pub type Envelope {
  pub readonly roof: RoofName,
  pub readonly start: StartTime,
  signature: List<u8>,
  signed: Str,
  measurements: Str,
}
  // The roof, the time and the measurements all come from the text that the signature covers.
  claim is_made_of(@signed, @roof, @start, @measurements)

spec fn is_made_of(text: [u8], roof: [u8], start: Int, measurements: [u8]) -> Bool {
  (first, after_first) = text.cut(' ')
  others = after_first else return false
  (second, rest) = others.cut(' ')
  first == roof and parsed_int(second) == start and measurements == (rest else [])
}

pub spec fn Envelope.is_signed_with(self, key: [u8]) -> Bool {
  sha256.hmac_of(key, @signed) == @signature
}

// A datagram whose signature has been checked.
pub type Signed { pub readonly envelope: Envelope, pub readonly key: Text }
  claim @envelope.is_signed_with(@key)

pub fn parse(datagram: [u8]) -> Envelope? {
  (hex, after_signature) = (try datagram.utf8()).trim_end().cut(' ')
  signed = try after_signature
  (roof, after_roof) = signed.cut(' ')
  (start, measurements) = (try after_roof).cut(' ')
  Envelope {
    roof: try RoofName.of(roof),
    start: try StartTime.of(try start.to_int()),
    signature: try codec.from_hex(hex),
    signed,
    measurements: measurements else "",
  }
}

pub fn Envelope.open(take self, take key: Text) -> Signed? {
  claim if old key.size > 0 and (old self).is_signed_with(old key) {
    result is some(signed) and signed.key == old key
  }

  if sha256.verify(key, @signed, @signature) { Signed { envelope: self, key } } else { none }
}

pub fn Signed.sample(self) -> Sample? {
  words = @envelope.measurements.words().list()
  [azimuth, height, ..] = words[..] else return none
  sun = Sun {
    azimuth: (try parse_tenths(azimuth, max_degrees: 360.0)) % 3_600,
    height: try Height.of(try parse_tenths(height, max_degrees: 90.0)),
  }

  var outputs = List<Output?>()
  for word in words[2..] {
    outputs.push(if word == "-" { none } else { some(try Output.of(try word.to_int())) })
  }

  Sample { sun, outputs }
}

fn parse_tenths(word: Str, max_degrees: F64) -> Size? {
  degrees = try word.to_float()
  if not 0.0 <= degrees <= max_degrees { return none }
  (degrees * 10.0).round().to_int(0, 3_600)
}
