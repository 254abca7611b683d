// Turns a roof's samples into its findings. It takes a day at a time, so that a long survey needs
// no more memory than a short one.
part proofs/survey

import ./history { Day, History, Losses }
import ./obstacles { Obstacle, Patch }
import ./planes
import ./roofs { Panel }
import ./samples { Sample }
import ./sensors { Screened }
import ./sky { Cell }
import ./specs/misreadings
import ./specs/scenes { AddedDay, is_peak, lost_by, produced_by }
import ./specs/shadows { has_recurred, never_shows_shadow, only_dips_under_cloud, PanelDay, recurs }

pub type Survey {
  pub readonly panels: List<Panel>,
  pub readonly histories: List<History>,  // one for each panel
  bad_days: List<Size>,                   // one for each panel
  coverage: Coverage = Coverage {},
  added: ProofOnly<List<AddedDay>> = proof_only([]),
}
  claim @histories.size == @panels.size and @bad_days.size == @panels.size
  claim every added in @added { misreadings.is_screened(added.samples, @panels, added.sent) }
  claim every position, days in @bad_days {
    days == misreadings.bad_days(@panels, position, @added)
  }
  claim every position, history in @histories { is_tally(history, @panels, position, @added) }
  claim every position, history in @histories { is_witnessed(history, @panels, position, @added) }
  claim every position, history in @histories { is_peak(history.peak, @panels, position, @added) }

// `compared` leaves out the readings that were missing, weren't credible, had no neighbor or came
// from a bad sensor.
pub data Coverage { days: Size = 0, readings: Size = 0, compared: Size = 0 }

// The energy that a panel or a roof produced and lost, in milliwatt-hours.
pub data Account { produced: Size, lost: Size, losses: Losses }

pub data Findings {
  coverage: Coverage,
  roof: Account,
  panels: List<Account>,
  bad_days: List<Size>,  // For each panel, the days on which its sensor was bad and was left out.
  obstacles: List<Obstacle>,
  seen: Set<Cell>,  // The sun has shone on the roof from these.
  // These were blocked when a panel last saw them, but not yet for long enough.
  suspected: Set<Cell>,
}

pub fn Survey.new(panels: [Panel]) -> Survey {
  claim result.panels == panels and result.added.is_empty()

  Survey {
    panels: copy panels,
    histories: List.filled(panels.size, History()),
    bad_days: List.filled(panels.size, 0),
  }
}

// Days have to be added in order, each with all of its samples in order.
pub fn Survey.add_day(edit self, day: Day, sent: [Sample]) {
  claim @panels == old @panels
  claim @added
    == old @added + [AddedDay { day, sent, samples: sensors.screen(@panels, sent).samples }]

  // **Bad sensors.** A bad sensor's day adds nothing to its figures, or to the map.
  claim every position in 0..@panels.size {
    if misreadings.is_bad(@panels, position, sent) {
      identical(@histories[position], (old @histories)[position])
    }
  }

  // A day with no compared reading adds nothing to any panel's figures, or to the map.
  claim if not scenes.has_compared(@panels, sensors.screen(@panels, sent).samples) {
    every position in 0..@panels.size {
      identical(@histories[position], (old @histories)[position])
    }
  }

  Screened { is_bad, samples } = sensors.screen(@panels, sent)
  spec today = AddedDay { day, sent, samples }
  spec with_today = @added + [today]
  by_plane = planes.benchmarks_by_plane(@panels, samples)
  for position, panel in @panels {
    invariant @histories.size == @panels.size
    invariant every at in position..@panels.size { identical(@histories[at], (old @histories)[at]) }
    invariant every at in 0..position { is_tally(@histories[at], @panels, at, with_today) }
    invariant every at in 0..position { is_witnessed(@histories[at], @panels, at, with_today) }
    invariant every at in 0..position { is_peak(@histories[at].peak, @panels, at, with_today) }
    invariant every at in 0..position {
      if is_bad[at] or not scenes.has_compared(@panels, samples) {
        identical(@histories[at], (old @histories)[at])
      }
    }

    comparisons = planes.compare(@panels, position, samples, by_plane[panel.plane])
    prove if is_bad[position] or not scenes.has_compared(@panels, samples) {
      comparisons.is_empty()
    }

    spec before = @histories[position]
    @histories[position].add_day(day, comparisons)
    proof stays_witnessed(before, @histories[position], @panels, position, @added, today)
    @coverage.compared += comparisons.size
  }

  for position, edit days in @bad_days {
    if is_bad[position] { days += 1 }
  }

  @coverage.days += 1
  @coverage.readings += samples.size * @panels.size
  @added = proof_only(with_today)
}

pub fn Survey.findings(self) -> Findings {
  // **Size of a loss.** Each of a panel's readings is counted once, and on its own account.
  claim result.panels.size == @panels.size
  claim every position, account in result.panels {
    account.produced == produced_by(@panels, position, @added)
      and account.lost == lost_by(@panels, position, @added)
  }

  // **Bad sensors.** Each day that a panel was left out is counted against its name. The other
  // claims are about the readings that are left.
  claim result.bad_days.size == @panels.size
  claim every position, days in result.bad_days {
    days == misreadings.bad_days(@panels, position, @added)
  }

  // **Accounting.** The roof's loss is its panels', and it's shared out in full among the
  // obstacles, the other causes and the unexplained.
  claim result.roof.lost == @histories.sum(history => history.lost)
  claim result.roof.lost == result.roof.losses.total()
  claim result.roof.losses.shade == result.obstacles.sum(obstacle => obstacle.lost)
  claim every account in result.panels { account.lost == account.losses.total() }
  claim every position, account in result.panels { account.losses == @histories[position].losses() }
  claim is_total_of(result.roof, result.panels)

  // **Recurrence.** An obstacle is only made of cells that some panel has declared to be shade.
  claim every obstacle in result.obstacles {
    every cell in obstacle.cells { is_declared(@histories, cell) }
  }

  // **Accounting.** The roof's shade is its histories', and is all in its obstacles' cells.
  claim result.roof.losses.shade == @histories.sum(history => history.shade())
  claim every cell: Cell {
    if is_declared(@histories, cell) {
      any obstacle in result.obstacles { obstacle.cells.has(cell) }
    }
  }

  // **Recurrence.** Each of an obstacle's cells and panels has shown a shadow in the samples of
  // three different days.
  claim every obstacle in result.obstacles { has_recurred(obstacle, @panels, @added) }

  // **Clouds.** If no panel ever dips except under a cloud that dims its whole plane, there's no
  // obstacle.
  claim if every added in @added { only_dips_under_cloud(@panels, added.samples) } {
    result.obstacles.is_empty()
  }

  // **Dirt and faults.** A panel whose samples never show a shadow has no shade, and no obstacle
  // names it. specs/shadows.stet says which samples don't.
  claim every position, account in result.panels {
    if never_shows_shadow(@panels, position, @added) {
      account.losses.shade == 0
        and every obstacle in result.obstacles { not obstacle.panels.has(position) }
    }
  }

  var seen = Set<Cell>(), suspected = Set<Cell>()
  for history in @histories {
    for cell, spot in history.spots {
      seen.add(cell)
      if not spot.streak.is_empty() and not spot.is_shade() { suspected.add(cell) }
    }
  }

  prove every position, history in @histories {
    if never_shows_shadow(@panels, position, @added) { history.shade() == 0 }
  } by {
    no_shadow_no_shade(history, @panels, position, @added)
  }

  panels = @histories.map(history => account_of(history))
  prove panels.sum(account => account.losses.shade) == @histories.sum(history => history.shade())
  patches = patches_of(@histories)
  prove every patch in patches { recurs(@panels, patch.panel, patch.cell, @added) } by {
    declared_shade_recurs(@histories[patch.panel], @panels, patch.panel, patch.cell, @added)
  }

  obstacles_found = obstacles.find(patches)
  prove every obstacle in obstacles_found { has_recurred(obstacle, @panels, @added) } by {
    made_of_recurring(obstacle, patches, @panels, @added)
  }

  prove every position in 0..@panels.size {
    every obstacle in obstacles_found {
      if never_shows_shadow(@panels, position, @added) { not obstacle.panels.has(position) }
    }
  } by {
    no_shadow_no_obstacle(obstacle, @panels, @added, position)
  }

  proof if obstacles_found.first() is some(obstacle) {
    obstacle_has_a_shadow(obstacle, @panels, @added)
  }

  Findings {
    coverage: @coverage,
    roof: total_of(panels),
    panels,
    bad_days: @bad_days,
    obstacles: obstacles_found,
    seen,
    suspected,
  }
}

spec fn is_total_of(roof: Account, panels: [Account]) -> Bool {
  roof.produced == panels.sum(panel => panel.produced)
    and roof.lost == panels.sum(panel => panel.lost)
    and roof.losses.shade == panels.sum(panel => panel.losses.shade)
    and roof.losses.cloud == panels.sum(panel => panel.losses.cloud)
    and roof.losses.dirt == panels.sum(panel => panel.losses.dirt)
    and roof.losses.fault == panels.sum(panel => panel.losses.fault)
    and roof.losses.unexplained == panels.sum(panel => panel.losses.unexplained)
}

spec fn is_declared(histories: [History], cell: Cell) -> Bool {
  any history in histories { history.declares(cell) }
}

fn account_of(history: History) -> Account {
  claim result.losses.shade == history.shade()

  Account { produced: history.produced, lost: history.lost, losses: history.losses() }
}

fn total_of(accounts: [Account]) -> Account {
  claim if every account in accounts { account.lost == account.losses.total() } {
    result.lost == result.losses.total()
  }

  Account {
    produced: accounts.sum(account => account.produced),
    lost: accounts.sum(account => account.lost),
    losses: Losses {
      shade: accounts.sum(account => account.losses.shade),
      cloud: accounts.sum(account => account.losses.cloud),
      dirt: accounts.sum(account => account.losses.dirt),
      fault: accounts.sum(account => account.losses.fault),
      unexplained: accounts.sum(account => account.losses.unexplained),
    },
  }
}

fn patches_of(histories: [History]) -> List<Patch> {
  claim result.sum(patch => patch.lost) == histories.sum(history => history.shade())
  claim every patch in result {
    patch.panel < histories.size and histories[patch.panel].declares(patch.cell)
  }

  claim every patch in result {
    histories.get(patch.panel)?.spots.get(patch.cell)?.dipped == patch.lost
  }

  claim every cell: Cell {
    if is_declared(histories, cell) {
      any patch in result { patch.cell == cell }
    }
  }

  var patches = List<Patch>()
  for panel, history in histories { patches.append(history.patches(panel)) }

  patches
}
