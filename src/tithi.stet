// The thirty lunar days, and their names.

// Tithi 1 begins at the new moon, and tithi 16 at the full moon.
pub type Tithi = Int where 1 <= it <= 30

pub fn next(tithi: Tithi) -> Tithi { tithi % 30 + 1 }

pub fn previous(tithi: Tithi) -> Tithi {
  if tithi == 1 { 30 } else { tithi - 1 }
}

expect next(1) == 2 and next(30) == 1
expect previous(2) == 1 and previous(1) == 30

pub fn is_shukla(tithi: Tithi) -> Bool { tithi <= 15 }

expect is_shukla(1) and is_shukla(15) and not is_shukla(16) and not is_shukla(30)

const day_names: [Str; 14] = [
  "Pratipada", "Dwitiya", "Tritiya", "Chaturthi", "Panchami", "Shashthi", "Saptami",
  "Ashtami", "Navami", "Dashami", "Ekadashi", "Dwadashi", "Trayodashi", "Chaturdashi",
]

// Shukla is the bright half of the month, and Krishna the dark half.
pub fn name(tithi: Tithi) -> Text {
  if tithi == 15 { return "Shukla 15 Purnima" }
  if tithi == 30 { return "Krishna 15 Aunsi" }
  if tithi < 15 { return "Shukla {tithi} {day_names[tithi - 1]}" }
  "Krishna {tithi - 15} {day_names[tithi - 16]}"
}

expect name(1) == "Shukla 1 Pratipada" and name(14) == "Shukla 14 Chaturdashi"
expect name(16) == "Krishna 1 Pratipada" and name(26) == "Krishna 11 Ekadashi"
