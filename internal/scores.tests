// Scores bytes in hex, where a comma stands for a short pause.
fn scored(run: Str) -> Scores {
  var scores = Scores.new()
  for word in run.words() {
    if word == "," {
      scores.add_short_pause()
    } else {
      scores.add(u8(word.parse_digits(16) else panic("not hex")))
    }
  }

  scores
}

test "fixed bits settle the alignment in a packet, and the format in two" {
  expect scored("08 01 02").confirms(:mouse, 16, 4)
  expect not scored("08 01 02").confirms(:mouse, 0, 4)
  expect scored("08 01 02 08 01 02").confirms(:mouse, 0, 4)
  expect not scored("08 01 02 01 02 08").confirms(:mouse, 16, 4)
}

test "a touchpad's last byte has a fixed bit too" {
  expect scored("88 01 02 00 7f").confirms(:touchpad, 16, 4)
  expect not scored("88 01 02 00 80").confirms(:touchpad, 16, 4)
}

test "movement that looks like a header takes two pauses to settle" {
  expect not scored("08 09 00 08 0c 00 08 0a 00 08 0b 00").confirms(:mouse, 16, 4)
  expect not scored(", 08 09 00").confirms(:mouse, 16, 4)
  expect scored(", 08 09 00 , 08 09 00").confirms(:mouse, 16, 4)
}

test "wild movement isn't confirmed, though its fixed bits are right" {
  expect scored("08 70 91 08 71 93").confirms(:mouse, 0, 12)
  expect not scored("08 70 91 08 b1 53").confirms(:mouse, 0, 12)
}

test "a long pause rules out the readings that it would split" {
  var whole = scored("08 09 00"), split = scored("08 09")
  whole.add_long_pause()
  split.add_long_pause()
  expect whole.confirms(:mouse, 16, 4)
  expect not split.confirms(:mouse, 16, 4)
}

test "three pauses between another alignment's packets put a reading out of step" {
  expect not scored("09 00 , 08 09 00 , 08").is_out_of_step(:mouse)
  expect scored("09 00 , 08 09 00 , 08 09 00 , 08").is_out_of_step(:mouse)

  // These pauses would suit an alignment that the fixed bits have ruled out.
  expect not scored("08 00 , 01 08 00 , 01 08 00 , 01").is_out_of_step(:mouse)
}

test "the leader is found from the middle of a packet" {
  expect scored("02 00 40 01").leader() is none
  expect scored("02 00 40 01 02 00").leader() == Reading { format: :wheel_mouse, start: 2 }
  expect scored("00 00 00 00 00 00").rules_out_all()
}

test "pauses inside a reading's packets count against it, though no rival is left" {
  expect scored(", 08 01 02").confirms(:mouse, 16, 4)
  expect not scored("08 01 , 02").confirms(:mouse, 16, 4)
}
