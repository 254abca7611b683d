// Makes the days of samples that the tests in this folder send.
import ./clients { ask, key_in, now, send_all }

// ## Short mornings

pub const yesterday = now - 86_400

// A morning in which the second panel loses 15 Wh to a shadow, in each of two samples.
fn shaded_morning(start: Int) -> List<Text> {
  [
    "elm {start} 140 36 20000 20000",
    "elm {start + 300} 151 41 22000 7000",
    "elm {start + 600} 152 42 22000 7000",
  ]
}

pub fn three_shaded_mornings() -> List<Text> {
  [2, 1, 0].flat_map(days_ago => shaded_morning(yesterday - days_ago * 86_400))
}

// ## Whole days

// How the sun crosses a day, in degrees. It stays at one height, and moves on by 5 at a time.
pub data Course {
  samples: Size = 48,
  height: Int = 55,
  first_azimuth: Int = 150,
  samples_per_azimuth: Int = 4,
}

pub fn in_turn(number: Int, odd: Int, even: Int) -> Int {
  if number % 2 == 1 { odd } else { even }
}

// What a panel reads when nothing is wrong. It varies, or its sensor would be stuck.
pub fn sound(number: Int) -> Int { in_turn(number, 24_000, 24_100) }

// Returns what follows TIME in each of a day's datagrams. `output` is given a panel's number and a
// sample's, which both count from 1. Where it gives none, the reading is sound.
pub fn day_of(
  output: fn(Int, Int) -> Int?,
  sun: Course = Course {},
  panels: Size = 4,
) -> List<Text> {
  List.filled_by(sun.samples, at => {
    azimuth = (sun.first_azimuth + at / sun.samples_per_azimuth * 5) % 360
    outputs =
      List.filled_by(panels, position => "{output(position + 1, at + 1) else sound(at + 1)}")
    "{azimuth} {sun.height} {outputs.join(" ")}"
  })
}

pub fn plain(sun: Course = Course {}) -> List<Text> { day_of((_, _) => none, sun) }

// The edge of a tree's shadow covers the first panel for an hour.
pub fn edge(sun: Course = Course {}, output: Int = 6_000) -> List<Text> {
  day_of((panel, number) => if panel == 1 and 21 <= number <= 32 { output } else { none }, sun)
}

pub fn thrice(day: [Text]) -> List<List<Text>> { List.filled(3, copy day) }

// The time at which a day's samples begin. Days count from January 1, 2026, and hours are in UTC.
pub fn start_of(day: Int, hour: Int = 10) -> Int { 1_767_225_600 + day * 86_400 + hour * 3_600 }

pub fn send_days(key: Str, roof: Str, days: [List<Text>], first_day: Int = 0, from_hour: Int = 10) {
  for day, samples in days {
    start = start_of(first_day + day, from_hour)
    send_all(key, List.filled_by(samples.size, at => "{roof} {start + at * 300} {samples[at]}"))
  }
}

pub fn add_flat_roof(roof: Str = "r", panels: Size = 4) -> Text {
  key_in(ask("ROOF {roof} 0{" 0/0/400".repeat(panels)}"))
}

// Adds the roof r, sends it the days and returns its report.
pub fn report_on(days: [List<Text>], panels: Size = 4) -> Text {
  send_days(add_flat_roof("r", panels), "r", days)
  ask("REPORT r")
}

// Adds a roof that has three edge days and then these, and returns its key.
pub fn add_edged_roof(days: [List<Text>], roof: Str = "r") -> Text {
  key = add_flat_roof(roof)
  send_days(key, roof, thrice(edge()) + days)
  key
}
