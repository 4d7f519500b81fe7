// A headset of either kind, so that the law of the stream is stated once for both. Each function
// here just calls the real one.
import ../link/counting_headset { CountingHeadset }
import ../link/headset { Headset }
import ../link/hop { Slot }
import ../link/settings { Settings }
import ../link/wire { Frame, Refusal }

pub type Kind = numbered | counting
pub type EitherHeadset = numbered(Headset) | counting(CountingHeadset)

pub fn EitherHeadset.new(kind: Kind, settings: Settings) -> EitherHeadset {
  match kind {
    :numbered => :numbered(Headset.new(settings))
    :counting => :counting(CountingHeadset.new(settings))
  }
}

pub fn EitherHeadset.push(edit self, sample: [u8]) {
  match edit self {
    :numbered(headset) => headset.push(sample)
    :counting(headset) => headset.push(sample)
  }
}

// Only a Headset is given the slot's number.
pub fn EitherHeadset.answer(edit self, slot: Slot, frame: [u8]) -> Frame? fails Refusal {
  match edit self {
    :numbered(headset) => headset.answer(slot, frame)
    :counting(headset) => headset.answer(frame)
  }
}

// The ordinary headset that holds its plan and its samples.
pub spec fn EitherHeadset.inner(self) -> Headset {
  match self {
    :numbered(headset) => headset
    :counting(headset) => headset.inner()
  }
}

// Whether it has the right number for this slot, as a Headset always does.
pub spec fn EitherHeadset.knows(self, slot: Slot) -> Bool {
  match self {
    :numbered(_) => true
    :counting(headset) => headset.slot() == slot
  }
}
