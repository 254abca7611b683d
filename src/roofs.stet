// A roof and its panels, as the adviser describes them.

// This many readings still fit in a datagram that no network has to split.
pub const max_panels = 128

pub type RoofName = Text where 1 <= it.size <= 32 and it.bytes.all(byte => is_name_byte(byte))

// Minutes ahead of UTC. It decides where one of the roof's days ends and the next begins.
pub type UtcOffset = Int where -720 <= it <= 840

pub type Facing = Int where 0 <= it < 360  // in degrees clockwise from north
pub type Tilt = Int where 0 <= it <= 90    // in degrees from flat
pub type Watts = Int where 1 <= it <= 1_000

// Panels in the same plane get the same light, so they can be compared.
pub data Plane { facing: Facing, tilt: Tilt }
pub data Panel { plane: Plane, rating: Watts }

// The panels are in the order in which the gateway sends their readings.
pub data Layout { utc_offset: UtcOffset, panels: List<Panel> } where 1 <= panels.size <= max_panels

fn is_name_byte(byte: u8) -> Bool { byte is 'a'..='z' | '0'..='9' | '-' }

// A flat panel faces no direction, so all flat panels are in one plane.
pub fn Plane.new(facing: Facing, tilt: Tilt) -> Plane {
  Plane { facing: if tilt == 0 { 0 } else { facing }, tilt }
}

expect Plane(90, 0) == Plane(180, 0)
expect Plane(90, 1) != Plane(180, 1)
