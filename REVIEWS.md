# Reviews

## 2027-01-07, at b771dec
I found no wrong window or shot, and no panic. I found two bugs in what a plan costs when its orders have long spans.

Below, times are UTC in January 2027, and spans start on the 7th at 00:00. Cameras and orders are the README's (tilt 45, turn rate 2, settling 5, 100 shots a day; limits 40 and 15, priority 1, a week) unless a case says otherwise. The *grid* is 20,000 orders, with order i at latitude `i / 200 - 50` (a whole number) and longitude `1.8 * (i % 200)`. Timings are on four cores.

### What I tried
- About 11,000 random searches, with four pairs of a satellite and a site in each compared with `look` at every second. They had limits that a second meets exactly, identical sites, the pole, orbits at both limits of height, old epochs and dates thousands of years off. All agreed.
- About 12,000 random jobs, planned with and without carried shots, and compared with booking by trying every second. They had twin cameras, windows and spans that meet midnight, extreme priorities, and carried shots that clash, are at the ends of time or are on cameras that are gone. All agreed, and planning each again changed nothing. Both comparisons used the package's own geometry.
- The README's three samples, from another project after `stet add`.
- Full-size plans, changing one thing at a time: spans, sites, a geosynchronous camera, a camera that stores nothing, and one more order.

### Bugs
1. **One order that waits, or has no chance, makes a plan take a hundred times the memory.**
   - Input: 200 cameras, with camera i's ascending node at `1.8 * i` and its mean anomaly at `137 * i`. The orders are the grid, and one for Svalbard (78.22, 15.65) that wants a sun of 40, which it never has. Every span is 365 days.
   - Right: 20,000 shots and one `:no_chance`, in a few seconds and a few hundred MB. The grid alone takes 0.35 s and is all shot by the 8th, Svalbard alone takes 0.7 s, and neither needs over 150 MB. The README says that such an order costs "about 2 s a year with 200 cameras".
   - Seen: it had 13.7 GB after 26 s and wasn't done, so I stopped it. With spans of 30 days it takes 1.2 GB, and with 90 days 3.5 GB. The order needn't be impossible: with the benchmark's fleet and 20,000 year-long orders all over the globe, adding the README's Svalbard for a year, which is shot on 29 March, took a plan from 0.4 GB to 3.3 GB.
2. **A camera that stores nothing turns a second into minutes, if the orders have no real deadline.**
   - Input: six cameras, with mean anomalies of 0, 60, … 300. The last is out of service, with `shots_per_day: 0`. The orders are the grid, with spans that end on 9999-12-31.
   - Right: about a second. Every order is shot by 16 February. The same outcomes take 1.1 s without that camera, and 1.2 s with it and spans of a year.
   - Seen: those outcomes, after 144 s. With spans that end in 2099 it takes 2.4 s.

### For the owner to decide
README.md or NOTES.md names each of these, and each could hurt a user.
1. **Each plan starts with empty stores, so planning again during the day can overfill one.** A camera stores 1 shot a day. The orders are Lisbon, and (38.7, -88) from noon on the 7th. Lisbon is shot at 11:57:50, and the other is put off to the 8th. Plan at noon with just the other, carrying nothing, and it gets the 7th at 16:49:38, when the store is already full. Leaving Lisbon in with a carried shot isn't a sure cure: if the other has priority 2, it still gets the 7th, and Lisbon is moved to the 10th. Should a plan be told of shots that are already taken?
2. **A newcomer needs no higher priority to take a told shot, only an earlier end to its span.** Lisbon carries the 11th at 11:30:36. Sintra comes after it, carries nothing, has the same priority, and its span is the 11th. Sintra gets 11:30:35, and Lisbon is moved four days, to the 7th, with tilt 39.77 in place of 3.69. That pass lasts over two minutes, and has room for both. This follows rule 9, but the ticket says that the order "gets that same shot again". See both open questions in NOTES.md.
3. **An order with no chance and no real deadline holds up the whole plan.** With one camera, bug 1's Svalbard alone, with a span that ends on 9999-12-31, takes 105 s and 2.6 GB. At the README's rate, 200 cameras would take hours.
4. **A window that lasts for months is swept to its end for each order.** With one geosynchronous camera in the benchmark's fleet, just 1,000 orders that accept the night take 66 s if they last a year, against 2 s for 14 days.
