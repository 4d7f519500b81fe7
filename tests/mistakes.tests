// The caller's mistakes, which README.md says panic. Each is tried beside the nearest good call.
import hoplink { Base, CountingHeadset, Headset, Settings }
import sim
import tasks

const usual = Settings { link_id: 7, sample_size: 2 }

fn panics(call: concurrent fn()) -> Bool {
  sim.allow_panics(1)
  tasks.isolated(call) catch report { return report.reason == :panic }
  false
}

test "a poll has to move on to a later slot" {
  first = each(0, 1, 63, 64, 1 << 40)
  is_answered = each(false, true)
  var base = Base.new(usual), headset = Headset.new(usual)
  poll = base.poll(first)
  if is_answered {
    _ = base.receive(headset.answer(first, poll.bytes()).bytes())
  }

  polled = base
  for second in [0, max(first - 1, 0), first, first + 1, first + 1000] {
    expect panics(() => {
      var again = copy polled
      _ = again.poll(second)
    }) == (second <= first)
  }
}

test "a slot's number has to be from 0 to 2^56" {
  for slot in [-1, 0, 1 << 56, (1 << 56) + 1] {
    expect panics(() => {
      var base = Base.new(usual)
      _ = base.poll(slot)
    }) == (slot < 0 or slot > 1 << 56)
  }
}

test "the sample that a base resumes from has to be from 0 to 2^56" {
  for wanted in [Int.min_value(), -1, 0, 1 << 56, (1 << 56) + 1, Int.max_value()] {
    expect panics(() => { _ = Base.new(usual, wanted) }) == (wanted < 0 or wanted > 1 << 56)
  }
}

test "a sample has to be of the agreed size" {
  for size in [0, 1, 2, 3, 4, 33] {
    expect panics(() => {
      var headset = Headset.new(usual)
      headset.push(List.filled(size, u8(1)))
    }) == (size != 2)
  }
}

test "a counting headset's sample has to be of the agreed size too" {
  for size in [1, 2, 3] {
    expect panics(() => {
      var headset = CountingHeadset.new(usual)
      headset.push(List.filled(size, u8(1)))
    }) == (size != 2)
  }
}

// The sample size, the channel count, the minimum map size and the three rescue channels.
fn are_refused(numbers: [u8; 6]) -> Bool {
  panics(() => {
    _ = Base.new(Settings {
      link_id: 7,
      sample_size: numbers[0],
      channel_count: numbers[1],
      min_map_size: numbers[2],
      rescue_channels: [numbers[3], numbers[4], numbers[5]],
    })
  })
}

test "each setting has to be in its range" {
  expect not are_refused([1, 1, 1, 0, 0, 0]) and not are_refused([32, 64, 64, 63, 63, 63])
  expect are_refused([0, 40, 8, 0, 20, 39]) and are_refused([33, 40, 8, 0, 20, 39])
  expect are_refused([2, 0, 0, 0, 0, 0]) and are_refused([2, 65, 8, 0, 20, 39])
  expect are_refused([2, 40, 0, 0, 20, 39]) and are_refused([2, 40, 41, 0, 20, 39])
  expect are_refused([2, 40, 8, 40, 20, 39])
  expect are_refused([2, 40, 8, 0, 40, 39])
  expect are_refused([2, 40, 8, 0, 20, 40])
}

test "the settings' defaults" {
  expect usual.channel_count == 40 and usual.min_map_size == 8
  expect usual.rescue_channels == [0, 20, 39]
}
