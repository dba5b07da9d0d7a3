import ./helpers { TurningSky, long_month, plain_sun_month, short_month, utc }
import ./shop { Shop }

// The lunar months of the two halves of the lunation that holds a time.
fn halves(at: Time) -> Text {
  lunation = over(at, at)[0]
  "{lunation.name(15)}, {lunation.name(16)}"
}

test "a sankranti in the second of a new moon counts as before it" {
  (sankranti, ending, beginning) = each(
    (-1, "Chaitra, Baisakh", "Adhik Baisakh, Adhik Baisakh"),
    (0, "Chaitra, Baisakh", "Adhik Baisakh, Adhik Baisakh"),
    (1, "Adhik Chaitra, Adhik Chaitra", "Chaitra, Baisakh"),
  )

  with Shop = TurningSky { month: long_month, sankranti } {
    expect halves(-1) == ending and halves(0) == beginning
  }
}

test "a month is lost only if both its sankrantis fall in one lunation" {
  latest = helpers.lunation - short_month
  (sankranti, is_lost) = each((0, false), (1, true), (latest, true), (latest + 1, false))
  with Shop = TurningSky { month: short_month, sankranti } {
    lost = over(0, 0)[0].lost()
    expect (lost is not none) == is_lost
    if is_lost {
      expect lost == SunMonth { month: 1, begins: sankranti, ends: sankranti + short_month }
      expect halves(0) == "Chaitra, Jestha"
    }
  }
}

test "a sankranti is close up to eighteen hours either side of a new moon" {
  (sankranti, is_close) =
    each((-64_801, false), (-64_800, true), (0, true), (64_800, true), (64_801, false))

  with Shop = TurningSky { month: long_month, sankranti } {
    expect over(0, 0)[0].opening.close_sankranti() == if is_close { sankranti } else { none }
  }
}

test "recent extra months are the known ones" {
  extra = over(utc("2012-01-01T00:00:00"), utc("2027-01-01T00:00:00")).filter(it => it.is_extra())
  expect extra
      .map(lunation => "{clock.date(lunation.opening.at).year} {lunation.name(1)}")
      .join(", ")
    == "2012 Adhik Bhadra, 2015 Adhik Asar, 2018 Adhik Jestha, 2020 Adhik Asoj, "
      + "2023 Adhik Shrawan, 2026 Adhik Jestha"
}

test "from 1600 to 2399, extra and lost months match the months that are read straight off the sky" {
  for lunation in over(utc("1600-01-01T00:00:00"), utc("2400-01-01T00:00:00")) {
    (first, last) = (plain_sun_month(lunation.opening.at), plain_sun_month(lunation.closing.at))
    expect lunation.opening.sun.month == first and lunation.closing.sun.month == last
    expect lunation.is_extra() == (first == last)
    expect lunation.lost()?.month
      == if (last - first).floor_mod(12) == 2 { first % 12 + 1 } else { none }
  }
}
