import random
import sim
import tasks

type SampleSize = u8 where 1 <= it <= 32
type Step = push(u8) | acknowledge(u8) | peek(u8)

test "it behaves like a list that drops its oldest" (sample_size: SampleSize, steps: List<Step>) {
  var queue = Queue.new(sample_size), rng = random.new(1)
  var waiting = List<List<u8>>(), oldest = 0
  for step in steps {
    match step {
      :push(count) => for _ in 0..count {
        sample = rng.bytes(sample_size)
        queue.push(sample)
        waiting.push(sample)
        if waiting.size * sample_size > 256 {
          _ = waiting.remove(0)
          oldest += 1
        }
      }
      :acknowledge(pick) => {
        count = pick % (waiting.size + 1)
        queue.acknowledge(oldest + count)
        waiting.remove_range(0, count)
        oldest += count
      }
      :peek(room) => {
        var output = List.filled(room, u8(0))
        size = queue.peek(edit output)
        expect output[..size] == waiting.first_items(room / sample_size).flat_map(bytes => bytes)
      }
    }

    expect queue.oldest == oldest and queue.next == oldest + waiting.size
  }
}

test "a sample that straddles the ring's end comes back whole" {
  var queue = Queue.new(3), output = [u8(0); 7]
  for n in 0..87 { queue.push([u8(n), 200, 201]) }
  expect queue.oldest == 2

  queue.acknowledge(85)
  expect queue.peek(edit output) == 6
  expect output == [85, 200, 201, 86, 200, 201, 0]
}

test "acknowledging samples that were already dropped changes nothing" {
  var queue = Queue.new(32)
  for _ in 0..20 { queue.push([u8(0); 32]) }
  queue.acknowledge(3)
  expect queue.oldest == 12
}

test "it takes 2^56 samples, and panics rather than lose count" {
  var queue = Queue { ..Queue.new(32), oldest: (1 << 56) - 1, next: (1 << 56) - 1 }
  var output = [u8(0); 32]
  queue.push([u8(7); 32])
  expect queue.next == 1 << 56 and queue.peek(edit output) == 32 and output == [u8(7); 32]

  full = queue
  sim.allow_panics(1)
  expect tasks.isolated(() => {
    var again = copy full
    again.push([u8(8); 32])
  }) fails tasks.StopReport { reason: :panic, .. }
}
