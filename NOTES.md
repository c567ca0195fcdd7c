# Notes

## Open questions
- **Whose limits are they?** The spec names one pair of limits, so one search has one pair. Customers with different limits, or cameras that tilt differently, take a search each.
- **What makes a moment the best?** We take the least camera tilt, and the earliest second on a tie. The shortest distance or the highest sun would be other fair readings.
- **Does the wait before the first chance count?** We count it, and the one after the last chance, so that a site that's never seen doesn't report a wait of zero.
- **How true to life must an orbit be?** The spec only names Kepler's equation. We add the steady drift that the Earth's bulge causes, since imaging orbits rely on it to follow the sun. Drag and maneuvers are left out.
- **Should a span that runs backward by less than a second be refused?** If both its ends round up to the same second, we accept it as empty, as we would with them the right way round. Refusing it would tell a caller about swapped ends every time.

## Rules that must always hold
1. My windows come in time order, and two from the same satellite never overlap.
2. Each window starts and ends on the same second as if every second had been tried, so no chance is missed, however short.
3. I'm never offered a window whose best moment has my site below the horizon, darker than I allow or at a steeper tilt than I allow.
4. The best moment is inside its window, and no second of that window has less tilt.
5. The longest wait has no chance in it, and I never wait longer than that.
6. An impossible orbit, site or limit is refused, and never turned into an answer.

## Other rules
- Windows that start on the same second are in the order of their satellites in the list.
- Of two equally long waits, the first is reported. A site that's always covered has a wait of zero, at the span's start.
- A view exactly at a limit is allowed. A satellite exactly on the horizon isn't.
- `max_tilt` is from 0 to 90, and `min_sun` from -90 to 90. A negative `min_sun` lets in twilight or night.
- Latitude is from -90 to 90, and inclination from 0 to 180. Longitudes and an orbit's other angles may go round any number of times.
- Both ends of a span are rounded up to a whole second, and it's refused if its end is then the earlier one. `look` rounds its moment down. An epoch keeps its fraction.
- An empty fleet or an empty span gives schedules with no windows.
- Times are UTC, and leap seconds aren't counted.
