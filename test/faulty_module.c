// Stands in for legacy/panchanga.c in faulty_module.py. It's the real module, but for one fault:
// FAULT_IN names the answer that's wrong, FAULT_FROM the first day that it's wrong on, and FAULT
// says how. That's "+N" to add to it, "=N" to replace it, "crash" or "exit".
#define sun_longitude real_sun_longitude
#define moon_longitude real_moon_longitude
#define sunrise_time real_sunrise_time
#define reckon_tithis real_reckon_tithis
#include "real_panchanga.c"
#undef sun_longitude
#undef moon_longitude
#undef sunrise_time
#undef reckon_tithis

#include <stdlib.h>
#include <string.h>

static int is_fault_in(const char *name) { return strcmp(getenv("FAULT_IN"), name) == 0; }

static double answer(const char *name, double when, double right) {
  if (!is_fault_in(name) || when < atol(getenv("FAULT_FROM"))) return right;
  const char *fault = getenv("FAULT");
  if (strcmp(fault, "crash") == 0) __builtin_trap();
  if (strcmp(fault, "exit") == 0) _Exit(0);
  return (fault[0] == '+' ? right : 0) + strtod(fault + 1, NULL);
}

// For "fixed_sun", the moon is measured from the sun, so the tithis are right if the sun is at 0.
double sun_longitude(double when) {
  return answer("fixed_sun", when, answer("sun", when, real_sun_longitude(when)));
}

double moon_longitude(double when) {
  if (is_fault_in("fixed_sun")) return moon_lead(when);
  return answer("moon", when, real_moon_longitude(when));
}

double sunrise_time(long day) { return answer("sunrise", day, real_sunrise_time(day)); }

void reckon_tithis(long first_day, long count, int *tithis) {
  real_reckon_tithis(first_day, count, tithis);
  for (long i = 0; i < count; i++) tithis[i] = answer("tithi", first_day + i, tithis[i]);
}
