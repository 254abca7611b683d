// Tests what a homeowner would be told, under house.tests' sky. That differs from the server's
// estimate as a real one would, so these only ask what's mapped and roughly what it cost.
//
// A test of cloud or dirt goes here if it depends on the season, the air, heat or the roof's
// facing. One that needs an exact figure or cause goes in survey.tests.
import random
import ./house { at, between, House, Instant }

// ## Clouds

const clean_january = House { first_day: 9, haze: 0.09 }

fn under_uneven_cloud(now: Instant) -> F64 {
  now.clear * if now.panel <= 2 { 0.8 } else { 0.6 }
}

fn cloudy_from_two(now: Instant) -> F64 {
  if now.time >= at(14) { under_uneven_cloud(now) } else { now.clear }
}

test "in clean air, a cloud that stays until sunset isn't mapped" {
  advice = clean_january.advice(now => cloudy_from_two(now))
  expect advice.report.roof.produced == 23_019_846 and advice.report.roof.lost == 511_190
  expect advice.maps_nothing()
}

test "in clean air, a cloud that's there from sunrise isn't mapped" {
  advice =
    clean_january.advice(now => if now.time < at(10) { under_uneven_cloud(now) } else { now.clear })
  expect advice.maps_nothing()
}

test "a cloud that stays while hot panels cool isn't mapped" {
  advice = House { first_day: 190, haze: 0.17, heat: 0.1 }.advice(now => {
    now.clear * if now.time < at(13) { 1.0 } else if now.panel <= 2 { 0.85 } else { 0.65 }
  })

  expect advice.maps_nothing()
}

test "a tree is found before a cloud that stays until sunset, and nothing else is" {
  advice = clean_january.advice(now => {
    if now.panel == 4 and at(10) <= now.time < at(12) { now.shaded } else { cloudy_from_two(now) }
  })

  expect advice.maps_one([4], watt_hours: 1_200)
}

// The cloud comes and stays until sunset, or is there from sunrise and goes. It may be even at
// first, and it flickers and has thicker patches. Its edge needs some settled sunshine beside it.
test "under any sky, no cloud that's seen to come or to go is mapped" (seed: u64) {
  var rng = random.new(seed)
  roof = house.drawn(edit rng)
  edge = rng.choice(roof.bright_times()) else panic("the sun reaches the roof")
  (way, even_for) = (each(1, -1), rng.below(2) * rng.below(150))
  thinnest = between(edit rng, 0.7, 0.82)
  left = List.filled_by(roof.panels, i => {
    thinnest * if i < roof.panels / 2 { 1.0 } else { between(edit rng, 0.4, 0.8) }
  })

  flicker = between(edit rng, 0.0, 0.02)
  by_step = List.filled_by(288, _ => {
    if rng.below(30) == 0 { 0.5 } else { between(edit rng, 1.0 - flicker, 1.0) }
  })

  advice = roof.advice(now => {
    since = (now.time - edge) * way
    if since < 0 { return now.clear }
    now.clear * by_step[now.time / 5]
      * if since < even_for { thinnest } else { left[now.panel - 1] }
  })

  expect advice.maps_nothing()
}

test "under any sky, a cloud that has come and gone doesn't hide a later tree" (seed: u64) {
  var rng = random.new(seed)
  roof = House { ..house.drawn(edit rng), haze: between(edit rng, 0.09, 0.17) }
  (comes, left) = (at(11) + 5 * rng.below(12), between(edit rng, 0.2, 0.8))
  goes = comes + 5 + 5 * rng.below(12)
  advice = roof.advice(now => {
    if now.panel == 1 and at(13) <= now.time < at(14) { return now.shaded }
    now.clear * if comes <= now.time < goes { left } else { 1.0 }
  })

  expect advice.report.roof.losses.shade > 0 and advice.report.roof.losses.cloud == 0
}

// ## Dirt

const hazy_summer = House { first_day: 210, haze: 0.25 }

// Dirt costs `share` when the sun is square on, and more as it slants.
fn behind_dirt(now: Instant, share: F64) -> F64 { now.clear * (1.0 - share / max(now.cosine, 0.2)) }

fn first_is_washed(now: Instant) -> F64 {
  behind_dirt(now, if now.panel == 1 { 0.0 } else { 0.12 })
}

test "dirt isn't mapped where just one panel is clean" {
  advice = hazy_summer.advice(now => first_is_washed(now))
  expect advice.report.roof.produced == 25_621_935 and advice.report.roof.lost == 706_152
  expect advice.report.bad_days == [0, 0, 0, 0]
  expect advice.maps_nothing()
}

test "a tree is found where just one panel is clean, and nothing else is" {
  advice = hazy_summer.advice(now => {
    if now.panel == 2 and at(8) <= now.time < at(11) { now.shaded } else { first_is_washed(now) }
  })

  expect advice.maps_one([2], watt_hours: 1_300)
}

// Each panel but the first has its own dirt, or they all have the same. The inverters may have a
// limit, and a few readings are missing.
test "under any sky, no dirt is mapped while a clean panel is compared" (seed: u64) {
  var rng = random.new(seed)
  roof = House { ..house.drawn(edit rng), panels: 2 + rng.below(7), haze: each(0.09, 0.17, 0.25) }
  (usual, is_even) = (between(edit rng, 0.04, 0.18), rng.below(2) == 0)
  dirt = List.filled_by(roof.panels, i => {
    if i == 0 { 0.0 } else if is_even { usual } else { between(edit rng, 0.0, 0.2) }
  })

  limit = between(edit rng, 22_000.0, 40_000.0)
  unread = List.filled_by(288, _ => rng.below(100))
  advice = roof.advice(now => {
    if unread[now.time / 5] == now.panel { return none }
    min(behind_dirt(now, dirt[now.panel - 1]), limit)
  })

  // Beside heavy dirt, the clean panel is left out as high, which is a limit in README.md.
  if advice.report.bad_days[0] == 0 { expect advice.maps_nothing() }
}

test "a sensor that reads a little high, or far too high once a day, hides no tree" (seed: u64) {
  var rng = random.new(seed)
  roof = House { first_day: rng.below(365), haze: 0.17 }
  (gain, leaps_at) = (between(edit rng, 1.0, 1.2), at(9) + 5 * rng.below(72))
  advice = roof.advice(now => {
    if now.panel == 1 {
      return now.clear * if now.time == leaps_at { 2.0 } else { gain }
    }

    now.clear * if now.panel == 4 and at(10) <= now.time < at(14) { 0.7 } else { 1.0 }
  })

  expect advice.report.panels[3].losses.shade * 2 > advice.report.panels[3].lost
}

// ## Brief interruptions

const clean_summer = House { first_day: 210, haze: 0.09 }

// A tree shades each panel from `first` on for three hours of the morning.
fn under_morning_tree(now: Instant, first: Int) -> F64 {
  if now.panel >= first and at(8) <= now.time < at(11) { now.shaded } else { now.clear }
}

test "a tree is found though the only panel in the sun misses a reading" {
  days_with_dash = each(1, 3)
  advice = clean_summer.advice(now => {
    if now.panel == 1 and now.time == at(8) and now.day < days_with_dash { return none }
    under_morning_tree(now, first: 2)
  })

  expect days_with_dash == 1 or advice.report.roof.lost == 7_044_492
  expect advice.maps_one([2, 3, 4], watt_hours: 6_000)
}

test "a tree is found though its shadow begins with five minutes of cloud" {
  advice = House { ..clean_summer, panels: 6 }.advice(now => {
    under_morning_tree(now, first: 4) * if now.time == at(8) { 0.5 } else { 1.0 }
  })

  expect advice.maps_one([4, 5, 6], watt_hours: 6_000)
}

type Interruption = dash | cloud

// The shadow is light or deep, and may last from sunrise or until sunset. It's under half of the
// day, or the last panel in the sun would be a bad sensor. The first panel is always in the sun,
// and may be dirty. The interruption often comes at one end of the shadow.
test "under any sky, one dim or missing sample hides little of a long shadow" (seed: u64) {
  var rng = random.new(seed)
  roof = House { ..house.drawn(edit rng), haze: between(edit rng, 0.09, 0.17) }
  (early, late) = (at(6) + 5 * rng.below(30), at(18) - 5 * rng.below(30))
  spans = [(early, at(11, 30)), (0, at(11, 30)), (at(12, 30), late), (at(12, 30), at(24))]
  (from, to) = spans[rng.below(4)]
  when = [from - 5, from, to - 5, to, from + 5 * rng.below((to - from) / 5)][rng.below(5)]
  (in_sun, first_makes) = (1 + rng.below(roof.panels - 1), [1.0, 0.88][rng.below(2)])

  // Among four panels or more, a light shadow over all but one goes unseen in any case.
  is_deep = rng.below(2) == 0 or (in_sun == 1 and roof.panels >= 4)
  depth = if is_deep { 1.0 } else { between(edit rng, 0.3, 1.0) }
  (interruption, left) = (each(Interruption.all), between(edit rng, 0.1, 0.9))

  by_case = [false, true].map(is_interrupted => roof.advice(now => {
    is_shaded = now.panel > in_sun and from <= now.time < to
    unshaded = now.clear * if now.panel == 1 { first_makes } else { 1.0 }
    output = if is_shaded { unshaded - depth * (now.clear - now.shaded) } else { unshaded }
    if not is_interrupted or now.time != when { return output }
    if interruption is :cloud { return output * left }
    if now.panel == 1 { none } else { output }
  }))

  (whole, interrupted) = (by_case[0].report.roof, by_case[1].report.roof)
  expect interrupted.losses.shade >= whole.losses.shade - whole.lost / 4
}

// ## Shadows that don't recur

const two_months = House { first_day: 141, haze: 0.17, days: 61 }

// A ladder shades the first panel for an hour, on three days that are `apart` days apart.
fn is_behind_ladder(now: Instant, from: Int, apart: Int) -> Bool {
  now.panel == 1 and now.day % apart == 0 and from <= now.time < from + 60
}

fn limited_with_ladder(now: Instant, apart: Int) -> F64 {
  if is_behind_ladder(now, at(11, 30), apart) { return now.shaded }
  if now.panel == 1 { min(now.clear, 20_833.0) } else { now.clear }
}

test "three shadows a month apart aren't mapped on a panel with a limit" {
  advice = two_months.advice(now => limited_with_ladder(now, apart: 30))
  expect advice.report.roof.lost == 24_765_533
  expect advice.maps_nothing()
}

test "three shadows a month apart aren't mapped on a dirty panel" {
  advice = two_months.advice(now => {
    if is_behind_ladder(now, at(16, 30), apart: 30) { return now.shaded }
    behind_dirt(now, if now.panel == 1 { 0.12 } else { 0.0 })
  })

  expect advice.maps_nothing()
}

test "three shadows in a row are mapped on a panel with a limit" {
  advice = House { ..two_months, days: 3 }.advice(now => limited_with_ladder(now, apart: 1))
  expect not advice.report.obstacles.is_empty() and advice.has_cuts
}

// The first panel may be dirty and have a limit, and so may all but the last. The sun takes
// the same path each day, so that a cell which is sunny on one day is on all.
test "on any panel, a shadow isn't mapped unless it comes on three days in a row" (seed: u64) {
  var rng = random.new(seed)
  roof = House { ..house.drawn(edit rng), days: 6, repeats_first_day: true }
  from = rng.choice(roof.bright_times()) else panic("the sun reaches the roof")
  has_shadow = List.filled_by(roof.days, _ => rng.below(4) > 0)
  (limit, dirt) = (between(edit rng, 15_000.0, 35_000.0), between(edit rng, 0.0, 0.15))
  afflicted = [1, roof.panels - 1][rng.below(2)]
  advice = roof.advice(now => {
    if now.panel > afflicted { return now.clear }
    is_shaded = now.panel == 1 and has_shadow[now.day] and from <= now.time < from + 60
    min(behind_dirt(now, dirt), if is_shaded { now.shaded } else { limit })
  })

  recurs = [0, 1, 2, 3].any(day => has_shadow[day..day + 3].all(it => it))
  if not recurs and advice.report.bad_days.sum() == 0 { expect advice.maps_nothing() }
}
