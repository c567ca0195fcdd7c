# Notes

## Rules that must always hold
1. My windows come in time order, and two from the same satellite never overlap.
2. Each window starts and ends on the same second as if every second had been tried, so no chance is missed, however short.
3. I'm never offered a window whose best moment has my site below the horizon, darker than I allow or at a steeper tilt than I allow.
4. The best moment is inside its window, and no second of that window has less tilt.
5. The longest wait has no chance in it, and I never wait longer than that.
6. An impossible orbit, site, limit or camera is refused, and never turned into an answer.
7. My shot can be taken. It's inside my span and not before the plan's start, with my site above the horizon, and within my limits and the camera's. The camera has time to turn and settle between it and every other shot that it has booked or taken, and room to store it with all of those on that day.
8. I'm never refused, delayed, given a steeper shot or made to lose a told shot because of an order that ranks below mine. A lower priority always ranks below, and among orders of one priority, those that don't keep a told shot rank below those that do.
9. If I plan again with the same cameras, orders, start and taken shots, each carrying the shot that it just got, every outcome is the same and no order is changed.
10. The changed orders are exactly those that carried a shot and didn't get it.

## Other rules
- A view exactly at a limit is allowed. A satellite exactly on the horizon isn't.
- In `Limits`, `max_tilt` is from 0 to 90, and `min_sun` from -90 to 90. A negative `min_sun` lets in twilight or night.
- Latitude is from -90 to 90, and inclination from 0 to 180. Longitudes and an orbit's other angles may go round any number of times.
- A span whose ends round to the same second is empty, whichever came first. A search of one, or with an empty fleet, gives schedules with no windows, and an order with one has no chance.
- `look` rounds its moment down. An epoch keeps its fraction. Leap seconds aren't counted.
- Orders are ranked by their spans' rounded ends, so two that end within the same second tie.
- A shot at midnight counts toward the day that begins then. A window that runs through midnight is still one window.
- A camera that stores nothing still has windows, so an order that only it can see is crowded out.
- A camera needs no time to turn to its first shot.
- A taken shot that's given twice fills two places in the store. One on a camera that isn't in the list counts for nothing.
- A carried shot's moment is rounded down before it's compared with the span. Any negative place in the list is a camera that's gone.
