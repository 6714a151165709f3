import ../tests/support/mice { serial }
import ./fixtures { Sample, all, listed, samples_of }

// The rival after a burst in which the tracker expected none of the pauses.
fn rival_after(hex: Str, roster: Roster = all) -> Rival {
  var rival = Rival.opening(Opening {})
  for Sample { byte, follows_pause } in samples_of(hex) {
    rival = rival.after(byte, if follows_pause { :stray_pause } else { :no_pause }, roster)
  }

  rival
}

test "a rival wins at the third pause in a row that begins a packet of one format" {
  expect rival_after("01 , 08 01 02 , 08 01 02").winner() is none
  expect rival_after("01 , 08 01 02 , 08 01 02 , 08").winner() == listed(:mouse)
}

test "a rival's packets have to be whole, of one format, and with no other pause among them" {
  burst = each(
    "01 , 08 01 , 08 01 02 , 08",
    "01 , 08 01 02 03 , 08 01 02 , 08",
    "01 , 08 01 02 , 08 01 02 , 40",
    "01 , 40 01 02 03 , 08 01 02 , 08",
    "01 , 08 01 , 02 , 08 01 02 , 08",
    "01 , 88 01 02 03 80 , 88 01 02 03 7f , 88",
  )

  expect rival_after(burst).winner() is none
}

test "a rival fits the burst only if the opening could be the end of one of its packets" {
  expect rival_after("01 02 , 08").fits_burst()
  expect not rival_after("01 02 03 , 08").fits_burst()
  expect rival_after("01 7f , 88").fits_burst()
  expect not rival_after("01 80 , 88").fits_burst()
  expect not rival_after("01 02 , 08").after_loss().fits_burst()
}

// A serial mouse has a fixed 0 at 0x40 in each byte but the first.
test "each byte of an opening has to have the fixed bits of its place in the rival's packet" {
  roster = Roster.of([serial()])
  expect rival_after("3f 3f , 40", roster).fits_burst()
  expect not rival_after(each("7f 3f , 40", "3f 7f , 40"), roster).fits_burst()
}

test "a long pause ends a rival, unless its last packet is whole" {
  expect rival_after("01 , 08 01 02").after_long_pause().fits_burst()
  expect rival_after("01 , 08 01").after_long_pause() is :absent
}

test "once a pause has followed a whole packet, a search may only have the packets that it marks" {
  mouse = listed(:mouse)
  expect rival_after("01 , 40 2f bb 00 , 08 01 00").packets_allowed(mouse, 2) == 1
  expect rival_after("01 , 40 2f bb 00 , 08 01").packets_allowed(mouse, 2) == 0
  expect rival_after("01 , 08 01 00 , 40 2f bb 00").packets_allowed(mouse, 2) == 0

  // One hiccup, or a pause before every byte, marks nothing.
  expect rival_after(each("01 , 08 01", "01 , 08 , 08 , 08")).packets_allowed(mouse, 2) == 2
}
