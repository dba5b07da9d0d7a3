// The line of four times below a note on a skipped or doubled tithi, or an extra or lost month. It
// repeats all four, since some of them may be in another month's table.
//
// The times come in two pairs. Each pair is a turn, which is a boundary or a sankranti, and the
// reading beside it, which is the sunrise or new moon at which the tithi or the sun's month counts.

import ./boundaries { Span }
import ./clock { Precision, Time, day_and_time_text, rounded }
import ./lunations { Lunation }
import ./sankrantis { SunMonth }

// A turn in the very second of its reading counts as coming first, so that's what equal times mean
// to an editor. A turn that comes just after its reading mustn't be rounded to the same minute,
// then, or the times would contradict their note. Those two keep their seconds, and no others do.
fn precision_of_pair(turn: Time, reading: Time, wanted: Precision) -> Precision {
  claim keeps_order(turn, reading, wanted, result)

  if reading < turn and rounded(reading, wanted) == rounded(turn, wanted) {
    :seconds
  } else {
    wanted
  }
}

expect precision_of_pair(89, 30, :minutes) == :seconds
expect precision_of_pair(30, 29, :minutes) == :minutes
expect precision_of_pair(30, 89, :minutes) == :minutes
expect precision_of_pair(30, 30, :minutes) == :minutes

// Whether the turn looks later just if it is, with seconds that are kept only if they have to be.
spec fn keeps_order(turn: Time, reading: Time, wanted: Precision, used: Precision) -> Bool {
  (rounded(reading, used) < rounded(turn, used)) == (reading < turn)
    and (used == wanted
      or (reading < turn and (reading + 30).floor_div(60) == (turn + 30).floor_div(60)))
}

// Whether the text has both times of a pair, at a precision that keeps their order.
spec fn shows(text: [u8], turn: Time, reading: Time, wanted: Precision) -> Bool {
  any used: Precision {
    keeps_order(turn, reading, wanted, used)
      and text.contains(day_and_time_text(turn, used))
      and text.contains(day_and_time_text(reading, used))
  }
}

// Both times with their labels, in order of time.
fn pair(turn_is: Str, turn: Time, reading_is: Str, reading: Time, wanted: Precision) -> Text {
  claim shows(result.bytes, turn, reading, wanted)

  used = precision_of_pair(turn, reading, wanted)
  turn_text = "{turn_is} {day_and_time_text(turn, used)}"
  reading_text = "{reading_is} {day_and_time_text(reading, used)}"
  if turn <= reading { "{turn_text}, {reading_text}" } else { "{reading_text}, {turn_text}" }
}

// For a tithi that lies between two sunrises, or holds them both.
pub fn of_tithi(span: Span, first: Time, second: Time, wanted: Precision) -> Text {
  claim shows(result.bytes, span.begins, first, wanted)
  claim shows(result.bytes, span.ends, second, wanted)

  opening = pair("begins", span.begins, "sunrise", first, wanted)
  closing = pair("ends", span.ends, "sunrise", second, wanted)
  "    {opening}, {closing}\n"
}

// For a month of the sun's that lies between a lunation's new moons, or holds them both.
pub fn of_month(sun: SunMonth, lunation: Lunation, wanted: Precision) -> Text {
  claim shows(result.bytes, sun.begins, lunation.opening.at, wanted)
  claim shows(result.bytes, sun.ends, lunation.closing.at, wanted)

  opening = pair("sankranti", sun.begins, "new moon", lunation.opening.at, wanted)
  closing = pair("sankranti", sun.ends, "new moon", lunation.closing.at, wanted)
  "    {opening}, {closing}\n"
}
