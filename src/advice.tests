// Tests what a homeowner would be told, from whole days under the demo's sky.
import ./house { at, House, Instant }

// ## Clouds

const clean_january = House { first_day: 9, haze: 0.09 }

fn under_uneven_cloud(now: Instant) -> F64 {
  now.clear * if now.panel <= 2 { 0.8 } else { 0.6 }
}

fn cloudy_from_two(now: Instant) -> F64 {
  if now.time >= at(14) { under_uneven_cloud(now) } else { now.clear }
}

test "in clean air, a cloud that stays until sunset isn't mapped" {
  advice = clean_january.advice(now => cloudy_from_two(now))
  expect advice.report.roof.produced == 23_019_846 and advice.report.roof.lost == 511_190
  expect advice.maps_nothing()
}

test "nor is one that's there from sunrise" {
  advice =
    clean_january.advice(now => if now.time < at(10) { under_uneven_cloud(now) } else { now.clear })
  expect advice.maps_nothing()
}

test "nor is one that stays while hot panels cool" {
  advice = House { first_day: 190, haze: 0.17, heat: 0.1 }.advice(now => {
    now.clear * if now.time < at(13) { 1.0 } else if now.panel <= 2 { 0.85 } else { 0.65 }
  })

  expect advice.maps_nothing()
}

test "a tree is found before such a cloud, and nothing else is" {
  advice = clean_january.advice(now => {
    if now.panel == 4 and at(10) <= now.time < at(12) { now.shaded } else { cloudy_from_two(now) }
  })

  expect advice.maps_one([4], watt_hours: 1_200)
}
