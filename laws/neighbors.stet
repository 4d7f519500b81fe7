// The laws behind README.md's rule for neighboring links.
import ../link/hop { Slot, slot_kind }
import ../link/settings { Settings }

// A link whose base gives its first slot this number, when the lab's clock says `start`. That clock
// counts slots.
pub data Neighbor { settings: Settings, first_slot: Slot, start: Int }

spec fn Neighbor.phase(self) -> Int {
  claim 0 <= result < 8

  (@settings.link_id + @first_slot - @start).floor_mod(8)
}

spec fn Neighbor.slot_at(self, time: Int) -> Int { @first_slot + time - @start }

// Links with different phases never have a rescue or a probe slot at the same time. Links with the
// same phase always do, so no rule could keep more than eight apart.
pub proof fn phases_keep_links_apart(
  a: Neighbor,
  b: Neighbor,
  time: Int,
  a_slot: Slot,
  b_slot: Slot,
) {
  require a_slot == a.slot_at(time), b_slot == b.slot_at(time)

  spec a_hops = slot_kind(a.settings, a_slot) is :hop
  spec b_hops = slot_kind(b.settings, b_slot) is :hop
  claim if a.phase() != b.phase() { a_hops or b_hops }
  claim if a.phase() == b.phase() { a_hops == b_hops }
}
