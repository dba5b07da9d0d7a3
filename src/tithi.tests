test name {
  1  => "Shukla 1 Pratipada"
  2  => "Shukla 2 Dwitiya"
  3  => "Shukla 3 Tritiya"
  4  => "Shukla 4 Chaturthi"
  5  => "Shukla 5 Panchami"
  6  => "Shukla 6 Shashthi"
  7  => "Shukla 7 Saptami"
  8  => "Shukla 8 Ashtami"
  9  => "Shukla 9 Navami"
  10 => "Shukla 10 Dashami"
  11 => "Shukla 11 Ekadashi"
  12 => "Shukla 12 Dwadashi"
  13 => "Shukla 13 Trayodashi"
  14 => "Shukla 14 Chaturdashi"
  15 => "Shukla 15 Purnima"
  16 => "Krishna 1 Pratipada"
  17 => "Krishna 2 Dwitiya"
  18 => "Krishna 3 Tritiya"
  19 => "Krishna 4 Chaturthi"
  20 => "Krishna 5 Panchami"
  21 => "Krishna 6 Shashthi"
  22 => "Krishna 7 Saptami"
  23 => "Krishna 8 Ashtami"
  24 => "Krishna 9 Navami"
  25 => "Krishna 10 Dashami"
  26 => "Krishna 11 Ekadashi"
  27 => "Krishna 12 Dwadashi"
  28 => "Krishna 13 Trayodashi"
  29 => "Krishna 14 Chaturdashi"
  30 => "Krishna 15 Aunsi"
}
