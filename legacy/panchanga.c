/* panchanga.c: the print shop's calculation of lunar days. See panchanga.h.
 *
 * The formulas are shortened from Jean Meeus, Astronomical Algorithms, chapters 25, 28 and 47.
 * Nutation is left out, since it moves the sun and the moon alike.
 */
#include <math.h>
#include "panchanga.h"

#define RADIANS (3.14159265358979323846 / 180.0)

#define LATITUDE 27.7172      /* Kathmandu, in degrees north */
#define LONGITUDE 85.3240     /* and east */
#define ZONE (5.75 / 24.0)    /* how far Nepal Time is ahead of UTC, in days */
#define HORIZON (-0.833)      /* the height of the sun's center at sunrise, after refraction */
#define NOON_2000 10957.5     /* the formulas' epoch, in days from 1970 */
#define STEPS_PER_DAY 144.0   /* the reckoning advances ten minutes at a time */

/* The largest periodic terms of the moon's longitude. Each is `degrees` times the sine of a sum of
 * multiples of four angles. Those that are left out are under 0.004 degrees each.
 */
static const struct term {
  int elongation, sun_anomaly, moon_anomaly, from_node;
  double degrees;
} moon_terms[] = {
  {0,  0,  1,  0,  6.288774},
  {2,  0, -1,  0,  1.274027},
  {2,  0,  0,  0,  0.658314},
  {0,  0,  2,  0,  0.213618},
  {0,  1,  0,  0, -0.185116},
  {0,  0,  0,  2, -0.114332},
  {2,  0, -2,  0,  0.058793},
  {2, -1, -1,  0,  0.057066},
  {2,  0,  1,  0,  0.053322},
  {2, -1,  0,  0,  0.045758},
  {0,  1, -1,  0, -0.040923},
  {1,  0,  0,  0, -0.034720},
  {0,  1,  1,  0, -0.030383},
  {2,  0,  0, -2,  0.015327},
  {0,  0,  1,  2, -0.012528},
  {0,  0,  1, -2,  0.010980},
  {4,  0, -1,  0,  0.010675},
  {0,  0,  3,  0,  0.010034},
  {4,  0, -2,  0,  0.008548},
  {2,  1, -1,  0, -0.007888},
  {2,  1,  0,  0, -0.006766},
  {1,  0, -1,  0, -0.005163},
  {1,  1,  0,  0,  0.004987},
  {2, -1,  1,  0,  0.004036},
  {2,  0,  2,  0,  0.003994},
  {4,  0,  0,  0,  0.003861},
  {2,  0, -3,  0,  0.003665},
};

static double sine(double degrees) { return sin(degrees * RADIANS); }
static double cosine(double degrees) { return cos(degrees * RADIANS); }
static double within_circle(double degrees) { return degrees - 360.0 * floor(degrees / 360.0); }

/* Centuries of uniform time since 2000. The earth's turning is slowing, so clocks fall behind
 * uniform time, by a number of seconds that Morrison and Stephenson fitted with this parabola.
 */
static double centuries(double when)
{
  double by_clock = (when - ZONE - NOON_2000) / 36525.0;
  double since_1820 = by_clock + 1.8;
  double lag = -20.0 + 32.0 * since_1820 * since_1820;
  return by_clock + lag / (86400.0 * 36525.0);
}

static double sun_mean_longitude(double t) { return 280.46646 + t * (36000.76983 + t * 0.0003032); }
static double sun_mean_anomaly(double t) { return 357.52911 + t * (35999.05029 - t * 0.0001537); }

double sun_longitude(double when)
{
  double t = centuries(when);
  double anomaly = sun_mean_anomaly(t);
  double center = (1.914602 - 0.004817 * t) * sine(anomaly) + 0.019993 * sine(2.0 * anomaly);
  double aberration = -0.00569;
  return within_circle(sun_mean_longitude(t) + center + aberration);
}

double moon_longitude(double when)
{
  double t = centuries(when);
  double longitude = 218.3164477 + t * (481267.88123421 - t * 0.0015786);
  double elongation = within_circle(297.8501921 + t * (445267.1114034 - t * 0.0018819));
  double sun_anomaly = within_circle(sun_mean_anomaly(t));
  double moon_anomaly = within_circle(134.9633964 + t * (477198.8675055 + t * 0.0087414));
  double from_node = within_circle(93.2720950 + t * (483202.0175233 - t * 0.0036539));
  unsigned i;

  for (i = 0; i < sizeof moon_terms / sizeof moon_terms[0]; i++) {
    const struct term *term = &moon_terms[i];
    longitude += term->degrees * sine(term->elongation * elongation
                                      + term->sun_anomaly * sun_anomaly
                                      + term->moon_anomaly * moon_anomaly
                                      + term->from_node * from_node);
  }
  return within_circle(longitude);
}

/* The time of sunrise if the sun stayed all day where it is at `when`. */
static double sunrise_for_sun_at(double when)
{
  double t = centuries(when);
  double longitude = sun_longitude(when);
  double tilt = 23.439291 - 0.0130042 * t;
  double declination = asin(sine(tilt) * sine(longitude)) / RADIANS;
  double right_ascension = atan2(cosine(tilt) * sine(longitude), cosine(longitude)) / RADIANS;
  double equation_of_time =
    within_circle(sun_mean_longitude(t) - 0.0057183 - right_ascension + 180.0) - 180.0;
  double before_noon = acos((sine(HORIZON) - sine(LATITUDE) * sine(declination))
                            / (cosine(LATITUDE) * cosine(declination))) / RADIANS;
  return 0.5 + ZONE - (LONGITUDE + equation_of_time + before_noon) / 360.0;
}

double sunrise_time(long day)
{
  double estimate = sunrise_for_sun_at(day + 0.25);
  return sunrise_for_sun_at(day + estimate);
}

/* How far the moon is ahead of the sun, in degrees from 0 to 360. */
static double moon_lead(double when)
{
  return within_circle(moon_longitude(when) - sun_longitude(when));
}

void reckon_tithis(long first_day, long count, int *tithis)
{
  long step = 0, i;
  int tithi = (int)(moon_lead(first_day) / 12.0) % 30 + 1;

  for (i = 0; i < count; i++) {
    double sunrise = i + sunrise_time(first_day + i);

    while ((step + 1) / STEPS_PER_DAY <= sunrise) {
      double past_end;
      step++;
      past_end = within_circle(moon_lead(first_day + step / STEPS_PER_DAY) - 12.0 * tithi);
      if (past_end < 180.0) tithi = tithi % 30 + 1;
    }
    tithis[i] = tithi;
  }
}
