// A helper for the tests that say just what a base delivers.
import hoplink { Delivery }

// Describes each event, for tests whose samples are numbers of 16 bits.
pub fn events(delivery: Delivery) -> List<Text> {
  var lines = List<Text>()
  for event in delivery {
    lines.push(match event {
      :gap(first, length) => "{length} lost from {first}"
      :sample(number, bytes) => "{number} is {bytes.load_le16(0)}"
    })
  }

  lines
}
