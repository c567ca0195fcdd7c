# Notes

## Open questions
None.

## Rules that must always hold
1. My windows come in time order, and two from the same satellite never overlap.
2. Each window starts and ends on the same second as if every second had been tried, so no chance is missed, however short.
3. I'm never offered a window whose best moment has my site below the horizon, darker than I allow or at a steeper tilt than I allow.
4. The best moment is inside its window, and no second of that window has less tilt.
5. The longest wait has no chance in it, and I never wait longer than that.
6. An impossible orbit, site, limit or camera is refused, and never turned into an answer.
7. A camera always has time to turn and settle between any two of its booked shots, and is never booked for more in a day than it can store.
8. My shot is inside my span, with my site above the horizon, and within my limits and the camera's.
9. I'm never refused, delayed or given a steeper shot because of an order that ranks below mine. Among orders of one priority, one that keeps its told shot ranks above those that don't.
10. If I plan again with the same cameras, orders, start and taken shots, each carrying the shot that it just got, every outcome is the same and no order is changed.
11. The changed orders are exactly those that carried a shot and didn't get it.
12. With no start, and no taken or carried shots, the plan is the one that the rules of booking give, and no slower for those options.
13. No shot is before the plan's start, and the camera has time to turn and room to store for each, counting the shots that it has taken.
14. I never lose a told shot to an order of lower priority, or to one of my own priority that isn't keeping its own.

## Other rules
- Windows that start on the same second are in the order of their satellites in the list.
- Of two equally long waits, the first is reported. A site that's always covered has a wait of zero, at the span's start.
- A view exactly at a limit is allowed. A satellite exactly on the horizon isn't.
- `max_tilt` is from 0 to 90, and `min_sun` from -90 to 90. A negative `min_sun` lets in twilight or night.
- Latitude is from -90 to 90, and inclination from 0 to 180. Longitudes and an orbit's other angles may go round any number of times.
- Both ends of a span are rounded up to a whole second, and it's refused if its end is then the earlier one. If they round to the same second it's empty, whichever came first. `look` rounds its moment down. An epoch keeps its fraction.
- An empty fleet or an empty span gives schedules with no windows.
- Times are UTC, and leap seconds aren't counted.
- Orders are ranked by their spans' rounded ends, so two that end within the same second tie.
- A shot at midnight counts toward the day that begins then. A window that runs through midnight is still one window, and a camera needs its time to turn across midnight too.
- An order with an empty span has no chance. A camera that stores nothing still has windows, so an order that only it can see is crowded out.
- A camera needs no time to turn to its first shot, and its stores are empty but for the taken shots that the plan is given.
- A taken shot that's given twice fills two places in the store. One on a camera that isn't in the list counts for nothing.
- A carried shot's moment is rounded down before it's compared with the span. A negative place in the list is a camera that's gone.
