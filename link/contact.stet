// How long an end goes on trusting its partner to be there.
import ./hop { Slot }

const patience_slots = 127

// Whether an end that last took a frame in that slot, if ever, is still in contact in this one.
pub fn is_in_contact(heard_at: Slot?, slot: Slot) -> Bool {
  heard_at is some(heard) and slot <= heard + patience_slots
}
