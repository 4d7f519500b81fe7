// A link among other links and equipment, through the package's public names only.
import hoplink { Base, Channel, Headset, Settings }

const usual = Settings { link_id: 7, sample_size: 2 }

// A link that counts its slots from 0.
type Link { base: Base, headset: Headset, slot: Int = 0 }

fn Link.new(settings: Settings) -> Link {
  Link { base: Base.new(settings), headset: Headset.new(settings) }
}

// Returns the base's channel in the slot that's about to run.
fn Link.channel(self) -> Channel { @base.channel(@slot) }

fn Link.run_slot(edit self, is_clear: Bool) {
  @headset.push(u16.wrap(@slot).le_bytes())
  poll = @base.poll(@slot)
  if is_clear and @headset.channel(@slot) == @channel() {
    _ = @base.receive(@headset.answer(@slot, poll.bytes()).bytes())
  }

  @slot += 1
}

// Returns link 7's channels that are retired in its slot 14,999, beside a link that starts this
// many slots later. Channels 3 to 18 clear in slot 3000.
fn retired_beside(link_id: u32, delay: Int) -> List<Int> {
  var ours = Link.new(usual), theirs = Link.new(Settings { ..usual, link_id })
  for slot in 0..15_000 {
    is_clash = slot >= delay and ours.channel() == theirs.channel()
    ours.run_slot(not is_clash and (slot >= 3000 or ours.channel() is not 3..=18))
    if slot < delay { continue }
    theirs.run_slot(not is_clash and (slot >= 3000 or theirs.channel() is not 3..=18))
  }

  List.filled_by(40, channel => channel).filter(channel => not ours.base.map(14_999).has(channel))
}

test "a neighbor that follows README.md doesn't keep channels from coming back" {
  link_id = each<u32>(8, 9, 15)
  delay = each(0..3)
  follows_readme = (Int(link_id) - delay) % 8 != 7
  if follows_readme { expect retired_beside(link_id, delay) == [] }
}

test "a neighbor with the same phase can keep cleared channels and rescue channels retired" {
  expect retired_beside(8, 1) == [0] + List.filled_by(16, at => 3 + at) + [20, 39]
}

test "a pulse in every rescue and probe slot stops a link once its map is jammed" {
  pulse = each(0..8)
  var link = Link.new(usual)
  for slot in 0..20_000 {
    link.run_slot(slot % 8 != pulse and (link.channel() is 30..=37) == (slot < 5000))
  }

  expect link.base.latest_reply is some(slot) and (slot < 5000) == (pulse == 1)
}

// These settings happen to give the same checksums as the usual ones.
const twin = Settings { ..usual, link_id: 58_157, rescue_channels: [20, 2, 19] }

// Returns how many of another link's first 1000 replies link 7's base takes, if it hears them all.
fn replies_taken_from(settings: Settings) -> Int {
  var ours = Base.new(usual), theirs = Link.new(settings), taken = 0
  for slot in 0..1000 {
    _ = ours.poll(slot)
    theirs.headset.push("ab")
    reply = theirs.headset.answer(slot, theirs.base.poll(slot).bytes())
    _ = theirs.base.receive(reply.bytes())
    _ = ours.receive(reply.bytes()) catch :damaged { continue }
    taken += 1
  }

  taken
}

// This is the check in README.md.
fn can_tell_apart(ours: Settings, theirs: Settings) -> Bool {
  var base = Base.new(ours), headset = Headset.new(theirs)
  _ = headset.answer(0, base.poll(0).bytes()) catch refusal { return refusal == :damaged }
  false
}

test "a rare pair of links take all of each other's replies, and README.md's check finds them" {
  expect replies_taken_from(twin) == 1000 and not can_tell_apart(usual, twin)
}

test "a link that passes README.md's check has none of its replies taken" {
  other = each(
    Settings { ..usual, link_id: twin.link_id },
    Settings { ..twin, link_id: 58_158 },
    Settings { ..twin, channel_count: 21 },
  )

  expect can_tell_apart(usual, other) and replies_taken_from(other) == 0
}
