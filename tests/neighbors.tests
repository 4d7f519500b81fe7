// A link among other links and equipment.
import hoplink { Base, Headset, Settings }
import ./rig { Rig, span, usual }

fn run_slot(edit rig: Rig<Headset>, is_clear: Bool) {
  rig.set_loss(0, 63, if is_clear { 0.0 } else { 1.0 })
  _ = rig.run_slot()
}

// Returns link 7's channels that are retired in its slot 14,999, beside a link that starts this
// many slots later. Channels 3 to 18 clear in slot 3000.
fn retired_beside(link_id: u32, delay: Int) -> List<Int> {
  var ours = Rig<Headset>.new(), theirs = Rig<Headset>.new(Settings { ..usual, link_id })
  for slot in 0..15_000 {
    is_clash = slot >= delay and ours.channel() == theirs.channel()
    run_slot(edit ours, not is_clash and (slot >= 3000 or ours.channel() is not 3..=18))
    if slot < delay { continue }
    run_slot(edit theirs, not is_clash and (slot >= 3000 or theirs.channel() is not 3..=18))
  }

  span(0, 39).filter(channel => not ours.base.map(14_999).has(channel))
}

test "a neighbor that follows README.md doesn't keep channels from coming back" {
  link_id = each<u32>(8, 9, 15)
  delay = each(0..3)
  follows_readme = (Int(link_id) - delay) % 8 != 7
  if follows_readme { expect retired_beside(link_id, delay) == [] }
}

// Link 15 has link 7's phase, so README.md promises nothing for it. It's harmless here because its
// rescue slots are link 7's probe slots, which seldom puts the two on one channel.
test "link 7's channels come back beside link 8, 15 or 22, which hops over the whole band" {
  settings = Settings { ..usual, sample_size: 8 }
  neighbor = Headset.new(Settings { ..settings, link_id: each<u32>(8, 15, 22) })
  var rig = Rig<Headset>.new(settings)
  rig.set_loss(10, 29, 1.0)
  _ = rig.run(1000)
  expect rig.channels_in_use().size == 20

  for _ in 0..10_000 {
    rig.set_loss(0, 39, 0.0)
    rig.set_loss(neighbor.channel(rig.slot), neighbor.channel(rig.slot), 1.0)
    _ = rig.run(1)
  }

  expect rig.channels_in_use() == span(0, 39)
}

test "a neighbor with the same phase can keep cleared channels and rescue channels retired" {
  expect retired_beside(8, 1) == [0] + span(3, 18) + [20, 39]
}

test "a pulse in every rescue and probe slot stops a link once its map is jammed" {
  pulse = each(0..8)
  var rig = Rig<Headset>.new()
  for slot in 0..20_000 {
    run_slot(edit rig, slot % 8 != pulse and (rig.channel() is 30..=37) == (slot < 5000))
  }

  expect rig.base.latest_reply is some(slot) and (slot < 5000) == (pulse == 1)
}

// These settings happen to give the same checksums as the usual ones.
const twin = Settings { ..usual, link_id: 58_157, rescue_channels: [20, 2, 19] }

// Returns how many of another link's first 1000 replies link 7's base takes, if it hears them all.
fn replies_taken_from(settings: Settings) -> Int {
  var ours = Base.new(usual)
  var theirs = Base.new(settings)
  var headset = Headset.new(settings)
  var taken = 0
  for slot in 0..1000 {
    _ = ours.poll(slot)
    headset.push("ab")
    reply = headset.answer(slot, theirs.poll(slot).bytes())
    _ = theirs.receive(reply.bytes())
    _ = ours.receive(reply.bytes()) catch :damaged { continue }
    taken += 1
  }

  taken
}

// This is the check in README.md.
fn can_tell_apart(ours: Settings, theirs: Settings) -> Bool {
  var base = Base.new(ours), headset = Headset.new(theirs)
  _ = headset.answer(0, base.poll(0).bytes()) catch refusal { return refusal == :damaged }
  false
}

test "a rare pair of links take all of each other's replies, and README.md's check finds them" {
  expect replies_taken_from(twin) == 1000 and not can_tell_apart(usual, twin)
}

test "a link that passes README.md's check has none of its replies taken" {
  other = each(
    Settings { ..usual, link_id: twin.link_id },
    Settings { ..twin, link_id: 58_158 },
    Settings { ..twin, channel_count: 21 },
  )

  expect can_tell_apart(usual, other) and replies_taken_from(other) == 0
}
