import ./samples { plain_reading }

// A digit is a reading of that many knots, and a dot is one that's missing. A filled-in reading of
// 1 knot is then shown as a, one of 2 knots as b, and so on.
fn filled(picture: Str) -> Text {
  var readings = picture.bytes.map(mark => mark.to_digit(10)
    .map(knots => Reading { ..plain_reading, boat_knots: F64(knots) }))
  fill_dropouts(edit readings)
  readings.map(mark_of).join("")
}

fn mark_of(found: Reading?) -> Text {
  reading = found else return "."
  knots = reading.boat_knots.to_int() else panic("that's a digit")
  if reading.is_filled_in { "abcdefghi"[knots - 1..knots] } else { "{knots}" }
}

test "one, two or three readings are filled in from the one before" {
  expect filled("1.2..3...4") == "1a2bb3ccc4"
}

test "four or more are a gap, all of them" {
  expect filled("1....2.3.......4") == "1....2b3.......4"
}

test "a run of any length at either end is a gap" {
  expect filled(".1.2.") == ".1a2." and filled("...12...") == "...12..."
  expect filled("") == "" and filled("..") == ".." and filled("1") == "1"
}
