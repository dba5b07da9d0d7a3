// The C side of shop.stet. It only converts between Stet's whole numbers and the old module's units.
// files: legacy
// cc: -O2 -Ilegacy legacy/panchanga.c -lm
#include <math.h>
#include "panchanga.h"
#include "stet.h"

static const double seconds_per_day = 86400;

// Neither an Angle nor a SunriseTime, so Stet refuses it. It stands for an answer that's out of range
// or NaN, which a conversion could turn into a likely one.
static const int64_t impossible = -1;

// An angle just short of a full circle rounds up to one, which is 0.
static int64_t to_angle(double degrees) {
  if (!(0 <= degrees && degrees <= 360)) return impossible;
  return llround(degrees * 1e6) % 360000000;
}

static Longitudes shop_longitudes(int64_t at) {
  double when = at / seconds_per_day;
  return (Longitudes){.sun = to_angle(sun_longitude(when)), .moon = to_angle(moon_longitude(when))};
}

// This rounds down, so that the old reckoning's steps fall on the same side of the printed sunrise
// as they do of the exact one.
static int64_t shop_sunrise(int64_t day) {
  double fraction = sunrise_time(day);
  if (!(0 <= fraction && fraction < 1)) return impossible;
  return floor(fraction * seconds_per_day);
}

static IntList shop_old_tithis(int64_t first, int64_t count) {
  int *tithis = stet_allocate(count * sizeof *tithis);
  reckon_tithis(first, count, tithis);

  IntList result = {0};
  for (int64_t i = 0; i < count; i++) stet_push(&result, tithis[i]);
  return result;
}
