// Makes a roof's samples from the sun and the light of demo/house.py, which differ from the
// server's estimate as a real sky's would.
import math { tau }
import random
import ./passes
import ./roofs { Panel, Plane }
import ./samples { Azimuth, Height, Output, Sample, Sun }
import ./sky { Arc }
import ./survey { Findings }

// `first_day` is counted from January 1, 2026. `heat` is the share that's lost in 1,000 W/m².
pub data House {
  first_day: Int,
  haze: F64,
  days: Size = 3,
  panels: Size = 4,
  plane: Plane = Plane(180, 30),
  heat: F64 = 0.0,
  repeats_first_day: Bool = false,
}

// One panel in one interval. Days count from 0 and panels from 1, and `time` is the interval's
// start in minutes. `clear` and `shaded` are what the panel would read.
pub data Instant { day: Int, time: Int, panel: Int, clear: F64, shaded: F64, cosine: F64 }

pub fn at(hour: Int, minute: Int = 0) -> Int { hour * 60 + minute }

// Any season and air, on a roof that faces anywhere from east to west.
pub fn drawn(edit rng: random.Rng) -> House {
  House {
    first_day: rng.below(365),
    haze: between(edit rng, 0.09, 0.25),
    panels: 2 + rng.below(5),
    plane: Plane(90 + rng.below(181), 10 + rng.below(31)),
    heat: between(edit rng, 0.0, 0.12),
  }
}

pub fn between(edit rng: random.Rng, low: F64, high: F64) -> F64 {
  low + (high - low) * rng.float()
}

// The sun's azimuth and height in the middle of an interval, in radians.
fn House.sun_at(self, day: Int, time: Int) -> (F64, F64) {
  latitude = F64(38).to_radians()
  of_day = (F64(time) + 2.5) / 1_440.0
  since_1970 = F64(20_454 + @first_day + if @repeats_first_day { 0 } else { day }) + of_day
  declination = F64(-23.44).to_radians() * (tau * (since_1970 + 10.0) / 365.2422).cos()
  hour = tau * (of_day - 0.5)
  across = declination.cos() * hour.cos()
  up = latitude.sin() * declination.sin() + latitude.cos() * across
  north = latitude.cos() * declination.sin() - latitude.sin() * across
  azimuth = (-declination.cos() * hour.sin()).atan2(north)
  (if azimuth < 0.0 { azimuth + tau } else { azimuth }, up.asin())
}

// Returns the first panel's instant, or none if the sun is down.
fn House.instant(self, day: Int, time: Int) -> Instant? {
  (azimuth, height) = @sun_at(day, time)
  if height < 0.0 { return none }

  tilt = F64(@plane.tilt).to_radians()
  toward = (azimuth - F64(@plane.facing).to_radians()).cos()
  cosine = height.sin() * tilt.cos() + height.cos() * tilt.sin() * toward
  beam = 1_100.0 * (-@haze / max(height.sin(), 0.02)).exp()
  light = beam * max(cosine, 0.0) + 0.11 * beam
  per_light = 352.0 / 12.0 * (1.0 - @heat * light / 1_000.0)
  Instant { day, time, panel: 1, clear: light * per_light, shaded: 0.11 * beam * per_light, cosine }
}

// The times of the first day at which the sun is neither low nor grazing the roof.
pub fn House.bright_times(self) -> List<Int> {
  List.filled_by(288, step => step * 5).filter(time => {
    @instant(0, time) is some(now)
      and now.cosine >= 0.35
      and @sun_at(0, time).1.to_degrees() >= 20.0
  })
}

fn whole(number: F64) -> Int { number.round().to_int() else panic("it's finite") }

fn House.samples(self, day: Int, output: fn(Instant) -> F64?) -> List<Sample> {
  List.filled_by(288, step => step * 5).filter_map(time => {
    now = try @instant(day, time)
    (azimuth, height) = @sun_at(day, time)
    sun = Sun {
      azimuth: Azimuth(whole(azimuth.to_degrees() * 10.0) % 3_600),
      height: Height(whole(height.to_degrees() * 10.0)),
    }

    outputs: List<Output?> =
      List.filled_by(@panels, i => Output.of(whole(try output(Instant { ..now, panel: i + 1 }))))
    some(Sample { sun, outputs })
  })
}

// What REPORT finds, and whether TRIM has a `cut` line for the whole sky.
pub data Advice { report: Findings, has_cuts: Bool }

// `output` says what a panel reads, or gives none for `-`.
pub fn House.advice(self, output: fn(Instant) -> F64?) -> Advice {
  days = List.filled_by(@days, day => @samples(day, output))
  panels = List.filled(@panels, Panel { plane: @plane, rating: 400 })
  (report, appraisal) = passes.appraisal_of(panels, days)
  Advice { report, has_cuts: not appraisal.cuts_across(Arc { from: 0, to: 72 }).is_empty() }
}

pub fn Advice.maps_nothing(self) -> Bool {
  @report.roof.losses.shade == 0 and @report.obstacles.is_empty() and not @has_cuts
}

// Whether there's just one obstacle, over these panels, and it cost at least this much.
pub fn Advice.maps_one(self, panels: [Int], watt_hours: Int) -> Bool {
  [tree] = @report.obstacles[..] else return false
  tree.panels.keys().sorted().map(position => position + 1) == panels
    and tree.lost >= watt_hours * 1_000
}
