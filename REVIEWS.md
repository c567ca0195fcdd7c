# Reviews

## 2027-01-07, at b771dec
I found no wrong window or shot, and no panic. I found two bugs in what a plan costs when its orders have long spans.

Below, times are UTC in January 2027, and spans start on the 7th at 00:00. Cameras and orders are the README's (tilt 45, turn rate 2, settling 5, 100 shots a day; limits 40 and 15, priority 1, a week) unless a case says otherwise. The *grid* is 20,000 orders, with order i at latitude `i / 200 - 50` (a whole number) and longitude `1.8 * (i % 200)`. Timings are on four cores.

### What I tried
- About 11,000 random searches, with four pairs of a satellite and a site in each compared with `look` at every second. They had limits that a second meets exactly, identical sites, the pole, orbits at both limits of height, old epochs and dates thousands of years off. All agreed.
- About 12,000 random jobs, planned with and without carried shots, and compared with booking by trying every second. They had twin cameras, windows and spans that meet midnight, extreme priorities, and carried shots that clash, are at the ends of time or are on cameras that are gone. All agreed, and planning each again changed nothing. Both comparisons used the package's own geometry.
- The README's three samples, from another project after `stet add`.
- Full-size plans, changing one thing at a time: spans, sites, a geosynchronous camera, a camera that stores nothing, and one more order.

### Bugs
1. **One order that waits, or has no chance, makes a plan take a hundred times the memory.**
   - Input: 200 cameras, with camera i's ascending node at `1.8 * i` and its mean anomaly at `137 * i`. The orders are the grid, and one for Svalbard (78.22, 15.65) that wants a sun of 40, which it never has. Every span is 365 days.
   - Right: 20,000 shots and one `:no_chance`, in a few seconds and a few hundred MB. The grid alone takes 0.35 s and is all shot by the 8th, Svalbard alone takes 0.7 s, and neither needs over 150 MB. The README says that such an order costs "about 2 s a year with 200 cameras".
   - Seen: it had 13.7 GB after 26 s and wasn't done, so I stopped it. With spans of 30 days it takes 1.2 GB, and with 90 days 3.5 GB. The order needn't be impossible: with the benchmark's fleet and 20,000 year-long orders all over the globe, adding the README's Svalbard for a year, which is shot on 29 March, took a plan from 0.4 GB to 3.3 GB.
2. **A camera that stores nothing turns a second into minutes, if the orders have no real deadline.**
   - Input: six cameras, with mean anomalies of 0, 60, … 300. The last is out of service, with `shots_per_day: 0`. The orders are the grid, with spans that end on 9999-12-31.
   - Right: about a second. Every order is shot by 16 February. The same outcomes take 1.1 s without that camera, and 1.2 s with it and spans of a year.
   - Seen: those outcomes, after 144 s. With spans that end in 2099 it takes 2.4 s.

### For the owner to decide
README.md or NOTES.md names each of these, and each could hurt a user.
1. **Each plan starts with empty stores, so planning again during the day can overfill one.** A camera stores 1 shot a day. The orders are Lisbon, and (38.7, -88) from noon on the 7th. Lisbon is shot at 11:57:50, and the other is put off to the 8th. Plan at noon with just the other, carrying nothing, and it gets the 7th at 16:49:38, when the store is already full. Leaving Lisbon in with a carried shot isn't a sure cure: if the other has priority 2, it still gets the 7th, and Lisbon is moved to the 10th. Should a plan be told of shots that are already taken?
2. **A newcomer needs no higher priority to take a told shot, only an earlier end to its span.** Lisbon carries the 11th at 11:30:36. Sintra comes after it, carries nothing, has the same priority, and its span is the 11th. Sintra gets 11:30:35, and Lisbon is moved four days, to the 7th, with tilt 39.77 in place of 3.69. That pass lasts over two minutes, and has room for both. This follows rule 9, but the ticket says that the order "gets that same shot again". See both open questions in NOTES.md.
3. **An order with no chance and no real deadline holds up the whole plan.** With one camera, bug 1's Svalbard alone, with a span that ends on 9999-12-31, takes 105 s and 2.6 GB. At the README's rate, 200 cameras would take hours.
4. **A window that lasts for months is swept to its end for each order.** With one geosynchronous camera in the benchmark's fleet, just 1,000 orders that accept the night take 66 s if they last a year, against 2 s for 14 days.

## 2027-01-07, second review, at 822baa2
I found no wrong window or shot, and no panic. I found one more bug in what a plan costs. The code hasn't changed, so the two above still stand.

Times, cameras and orders are as above. A *train* of n cameras is on the README's orbit, with camera i's mean anomaly at `360 * i / n`. *Tile* i is the site at latitude `37 + 0.05 * (i / 200)` (the quotient is a whole number) and longitude `-9 + 0.05 * (i % 200)`, so the tiles map Iberia.

### What I tried
- About 77,000 searches of up to five cities with up to 2,048 sites each, many at the steepest tilt that's still solved for. All 1.5 billion windows agreed with the package's sweep, and a sample of their ends with `look`.
- 537 crowded jobs of 129 to 700 orders, on low, high and thin orbits. Each was planned, then shuffled and planned again with fresh orbits. All agreed with booking by trying every second, as did the 2,000 tiles below.
- 20,000 calls of `look` from 1950 to 2050, with fractions of a second, against geometry of my own with other formulas for the sun and the Earth's turning. Tilt and elevation agreed to 0.0004°, and the sun to 0.007°.
- bench/planning.stet and bench/orders.stet with 1, 3, 4 and 16 threads, without AVX-512 and as development builds, and the demo as JavaScript. The answers were the same.
- A century at once against a month at a time, which agreed, and dense searches at both ends of time, which returned. A caller can't forge a camera, limits or a span.
- The cost of a million sites, of 10,000 satellites, of a year of daily orders, of 20,000 orders in one country, and of many shots on one camera.

### Bugs
1. **A plan's time grows with the square of one camera's shots, and planning it again takes nearly twice as long.**
   - Input: one camera that stores 500 shots a day, and n = 100,000 orders with spans of 365 days. Order i is at latitude `100 * i / n - 50` (not rounded) and longitude `137.5 * i`. Plan, and then plan again with each order carrying its shot.
   - Right: seconds. Every order is shot by 2 August, and the second plan only has to confirm shots that it's given. A train of 200 such cameras plans the same orders in 2.7 s, and again in 0.9 s.
   - Seen: 91 s, and then 172 s to change nothing. With n = 10,000, 20,000 and 50,000, the first plan takes 1, 3.8 and 23 s, and the second 1.6, 6.8 and 41 s. The README's list of slow plans doesn't have this one.

### For the owner to decide
Each of these follows the rules as they're written, and each could hurt a user.
1. **Where passes are full, one urgent order moves most of the told shots, so carrying them hardly helps.** An order that's moved can push out those below it, and so on down. These are the two open questions in NOTES.md, at full size. All spans here are 14 days, and every order carries the shot that it got.
   - A train of 200 shoots 20,000 tiles. Add one order for Lisbon with priority 2, and **12,919 are changed**, 2,560 of them to another day. Carrying nothing moves 14,583.
   - Instead, move each satellite 5 km along its orbit (0.04° of mean anomaly). That puts 665 shots outside their limits, and **16,311 are changed**. Moving each by 120 m (0.001°) puts 17 outside, and changes 3,612. The ticket was filed over 9,266 of 17,640, and the README's only figure for fresh orbits is 534 of 17,275.
   - A train of six shoots 1,410 of 2,000 tiles. The same urgent order changes 919, and 28 customers who were told of a shot now get none, while 17 who had been refused get one.
2. **A plan doesn't know what time it is, so a changed order can be moved into the past.** A camera stores 1 shot a day. Lisbon gets the 7th, and Sintra the 10th at 11:13:22. On the 9th, Lisbon's order is done and dropped, and a new one for Lisbon comes, with priority 2 and a span from the 9th to the 14th. Plan again as the README shows, and Sintra is changed to the 7th at 11:57:50, which was two days ago, so it's never shot. If the caller first moves the start of Sintra's span to the 9th, it gets the 11th. The README doesn't say to.
3. **The README doesn't say which frame the elements are in.** Only a comment on `Elements` says that it's the equator and equinox of the epoch's date. Elements often come in J2000, where the README's orbit has inclination 98.010, node 83.652 and argument of perigee -0.016. Given those, Lisbon's window on the 7th is lost, so its next chance is three days later, and the other windows' tilts are off by up to a degree.
4. **A textbook geostationary orbit takes minutes to search.** Take one satellite with inclination 0, eccentricity 0 and node 106, over 2,000 tiles for 14 days. A semi-major axis of 42,164.17 km takes 29 s, 42,166 km takes 120 s, and 42,166.26 km takes 241 s. Inclined by 0.05°, the last takes 0.9 s. The README names this, as 0.6 s for a day over 100 sites.
