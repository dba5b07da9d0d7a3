/* panchanga.h: the print shop's calculation of lunar days, for Kathmandu.
 *
 * A `day` counts days from 1 January 1970. A `when` counts days from the midnight that began that
 * date, with the time of day as its fraction. Both are in Nepal Time, UTC+5:45, in every century.
 */
#ifndef PANCHANGA_H
#define PANCHANGA_H

/* Longitudes along the ecliptic, as seen from the earth's center, in degrees from 0 to 360. They're
 * measured from the equinox. A sidereal almanac takes the same amount off both, which leaves the
 * tithi as it is.
 */
double sun_longitude(double when);
double moon_longitude(double when);

/* When the top of the sun appears over a level horizon, as a fraction of the day. */
double sunrise_time(long day);

/* Fills `tithis` with the tithi, from 1 to 30, of each of `count` days that start with `first_day`.
 * It advances in steps of ten minutes, and each day takes the tithi of its last step before sunrise.
 */
void reckon_tithis(long first_day, long count, int *tithis);

#endif
