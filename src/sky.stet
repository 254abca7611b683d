// The grid that divides the sky, and how much light a clear sky gives.
import ./roofs { Plane }
import ./samples { Sun }

// The sun crosses a cell in about twenty minutes, or four samples.
pub const cell_degrees = 5
pub const sectors = 360 / cell_degrees
pub const bands = 90 / cell_degrees

pub type Sector = Int where 0 <= it < sectors  // clockwise from north
pub type Band = Int where 0 <= it < bands      // up from the horizon
pub data Cell { sector: Sector, band: Band }

// The sectors clockwise from `from`, up to but not including `to`. They may cross north.
pub data Arc { from: Sector, to: ArcEnd } where from != to
pub type ArcEnd = Int where 1 <= it <= sectors

// The light on a plane, in watts per square meter. A panel is rated at 1,000.
pub data Daylight { direct: Irradiance, scattered: Irradiance, incidence: Incidence }
pub type Irradiance = Int where 0 <= it <= 1_353

// The direct and the scattered light together.
pub type ClearLight = Int where 0 <= it <= 2_706

// How squarely the sun meets a plane. It's the cosine of the angle, in thousandths.
pub type Incidence = Int where 0 <= it <= 1_000

pub fn cell_of(sun: Sun) -> Cell {
  claim result.sector * 50 <= sun.azimuth < result.sector * 50 + 50
  claim result.band * 50 <= sun.height < result.band * 50 + 50
    or (sun.height == 900 and result.band == 17)

  tenths = cell_degrees * 10
  Cell { sector: sun.azimuth / tenths, band: min(sun.height / tenths, bands - 1) }
}

pub fn Arc.has(self, cell: Cell) -> Bool {
  if @from < @to { @from <= cell.sector < @to } else { cell.sector >= @from or cell.sector < @to }
}

// Near the zenith, cells are so narrow that the sun skips some between two samples.
table sectors_in_reach(band: Band) -> Int {
  0..=14 => 1
  15     => 2
  16     => 4
  17     => 36
}

// Whether one obstacle could cover both cells with no gap between them.
pub fn Cell.touches(self, other: Cell) -> Bool {
  apart = (@sector - other.sector).abs()
  (@band - other.band).abs() <= 1
    and min(apart, sectors - apart) <= sectors_in_reach(max(@band, other.band))
}

pub fn clear_daylight(sun: Sun, plane: Plane) -> Daylight {
  estimate_daylight(sun, plane) else panic("the air only takes light away")
}

// Uses Meinel's model of the beam at sea level, with Kasten and Young's air mass, and adds a tenth
// for scattered light. It only has to tell sunshine from cloud, and no loss is measured against it.
// Claims call this, so it returns none where it would otherwise panic.
pub fn estimate_daylight(sun: Sun, plane: Plane) -> Daylight? {
  degrees_up = F64(sun.height) / 10.0
  height = degrees_up.to_radians()
  tilt = F64(plane.tilt).to_radians()
  off_facing = (F64(sun.azimuth) / 10.0 - F64(plane.facing)).to_radians()

  air_mass = 1.0 / (height.sin() + 0.50572 * (degrees_up + 6.07995).pow(-1.6364))
  beam = 1353.0 * F64(0.7).pow(air_mass.pow(0.678))
  incidence = height.sin() * tilt.cos() + height.cos() * tilt.sin() * off_facing.cos()
  Daylight {
    direct: try irradiance(if incidence > 0.0 { beam * incidence } else { 0.0 }),
    scattered: try irradiance(0.1 * beam * (1.0 + tilt.cos()) / 2.0),
    incidence: (incidence * 1_000.0).to_int_clamped(0, 1_000),  // It's 0 from behind.
  }
}

fn irradiance(watts: F64) -> Irradiance? { Irradiance.of(try watts.to_int()) }
