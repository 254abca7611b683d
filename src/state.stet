// The stored data, and the ways to change it.
import server/rules
import server/saved_state
import server/store
import ./rejection { Rejection }
import ./roofs { Layout, RoofName }

const max_roofs = 100_000

// The secret with which a roof's gateway signs its datagrams.
pub type GatewayKey = Text where it.size == 32

pub data Roof { layout: Layout, key: GatewayKey }

pub type State { roofs: store.Table<RoofName, Roof> = store.Table(max_rows: max_roofs) }

pub State is store.Tables

pub State is saved_state.Stored {
  fn rules(before: State, after: State, edit tx: saved_state.Tx) {
    // A reading belongs to a panel only by its position.
    panels_stay = after.roofs.all_changes(before.roofs, (_, old_roof, new_roof) => {
      old_roof is none or old_roof?.layout.panels.size == new_roof?.layout.panels.size
    })

    tx.guard_rule("a roof keeps its number of panels", panels_stay)
  }
}

pub const database = saved_state.Database<State>.new()

// Runs `apply` on a draft of the State, and waits until its edits are on disk.
pub fn change<T: Copy + Owned>(apply: pure fn(edit State) -> T fails Rejection uses nothing) -> T {
  database.change(rules.no_caller(), (state, _) => apply(edit state))
}

pub fn State.roof(self, name: RoofName) -> Roof { @roofs.get(name) else fail Rejection.missing }

// Returns the roof's key. Adding the same roof again returns the key that it already has, so that
// it's safe to retry.
pub fn State.add_roof(edit self, name: RoofName, layout: Layout, key: GatewayKey) -> GatewayKey {
  if @roofs.get(name) is some(roof) {
    if roof.layout != layout { fail Rejection.exists }
    return roof.key
  }

  if @roofs.size() >= max_roofs { fail Rejection.full }
  @roofs.insert(name, Roof { layout, key })
  key
}

pub fn State.correct_layout(edit self, name: RoofName, layout: Layout) {
  roof = @roof(name)
  if layout.panels.size != roof.layout.panels.size { fail Rejection.panels }
  @roofs.put(name, Roof { ..roof, layout })
}

pub fn State.replace_key(edit self, name: RoofName, key: GatewayKey) {
  @roofs.put(name, Roof { ..@roof(name), key })
}
