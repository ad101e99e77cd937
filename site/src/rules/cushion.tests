test "each whole percentage up to 50 is read, and none above" (percent: u8) {
  for typed in ["{percent}", " {percent} ", "{percent}%", "{percent} %"] {
    expect read_cushion(typed) == if percent <= 50 { some(Cushion(percent)) } else { none }
  }
}

test "anything else is refused" {
  for typed in ["51", "-1", "−1", "7.5", "7,5", "", " ", "%", "1e1", "1 0", "ten", "9".repeat(30)] {
    expect read_cushion(typed) is none
  }
}
