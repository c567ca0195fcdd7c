# Notes

## Open questions
- **Whose limits are they?** The spec names one pair of limits, so one search has one pair. Customers with different limits, or cameras that tilt differently, take a search each.
- **What makes a moment the best?** We take the least camera tilt, and the earliest second on a tie. The shortest distance or the highest sun would be other fair readings.
- **Does the wait before the first chance count?** We count it, and the one after the last chance, so that a site that's never seen doesn't report a wait of zero.
- **How true to life must an orbit be?** The spec only names Kepler's equation. We add the steady drift that the Earth's bulge causes, since imaging orbits rely on it to follow the sun. Drag and maneuvers are left out.

## Rules that must always hold
1. My windows come in time order, and two from the same satellite never overlap.
2. Each window starts and ends on the same second as if every second had been tried, so no chance is missed, however short.
3. I'm never offered a window whose best moment has my site below the horizon, darker than I allow or at a steeper tilt than I allow.
4. The best moment is inside its window, and no second of that window has less tilt.
5. The longest wait has no chance in it, and I never wait longer than that.
6. An impossible orbit, site or limit is refused, and never turned into an answer.
