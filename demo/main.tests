import system { FakeLog, FakeStdout }

// Returns what the demo prints before and after its blank line.
fn scenes() -> (Text, Text) {
  var stdout = FakeStdout.new()
  code = with Console = edit stdout, Log = FakeLog.new() { main() }
  expect code == 0
  printed = stdout.out.utf8_lossy()
  (learning, joining) = printed.cut_text("\n\n")
  (learning, joining else panic("there's a second scene"))
}

test "the demo retires both Wi-Fi bands, restores one, and accounts for every sample" {
  printed = scenes().0
  expect printed.contains(" 2000 ###...........########...........####### ")
  expect printed.contains(" 7000 ###...........########################## ")
  expect printed.ends_with("Of 7000 samples, 6831 arrived and 169 were lost.")
}

test "the demo shows a late start and a slip" {
  expect scenes().1.lines() == [
    "Slot 5000: a headset that isn't given slot numbers is switched on.",
    "Slot 5000: the base is down, and the headset is searching.",
    "Slot 5005: the base is down, and the headset is joined.",
    "Slot 5006: the base is up, and the headset is joined.",
    "Slot 6000: the headset misses the slot's beginning.",
    "Slot 6127: the base is down, and the headset is joined.",
    "Slot 6128: the base is down, and the headset is searching.",
    "Slot 6165: the base is down, and the headset is joined.",
    "Gap: 135 samples were lost, from number 1000.",
    "Slot 6166: the base is up, and the headset is joined.",
    "Of 2000 samples, 1865 arrived and 135 were lost.",
  ]
}
