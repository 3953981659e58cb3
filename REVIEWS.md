# Reviews

## 2027-01-08, after "Lifting from the floor"

I found no wrong plan, lost save or panic, and one small bug in the layout. Unless a case says otherwise, it has a 45 lb bar, no collars, 5% leeway for warm-ups and 0 for work sets.

### What I tried

All of it was on the released page, in Chromium.

- About 2,000 random workouts of up to six pairs and ten sets, against a separate model of README.md's rules that tries every stack. They mixed units, collars, pins, chosen loads, Exact, both leeways and the floor. Every stack was allowed, and the counts of changes, weights, flags, notices and instructions agreed. I didn't compare how ties are broken.
- 146 workouts on racks of 17 to 25 pairs, where the search was cut short. Pinning a planned stack never changed the count, and leaving out the kilogram plates never gave a shorter plan that met the targets.
- The largest inputs. 60 sets on 25 pairs opened in about a second. On 60 odd sizes, with work sets straying, they took 14 s, and Share the bar up to 24 s.
- Odd numbers and names, typing and then clicking or dragging, double clicks, 1,005 edits and Undo, two tabs, a damaged save, full storage and a killed browser.
- The lifting screen through edits and going back, and in 29 window sizes. The low-bar note never made it overflow a window that it fitted without the note.

### Bug

1. **The lifting screen doesn't always fit 480 by 320.** It's small, since the screen scrolls and the buttons can still be pressed.
   - Input: three pairs of 45 lb, two each of 25 and 10 lb, and one each of 35, 5 and 2.5 lb and of 20, 15, 10 and 1.25 kg. The work sets are your 405 lb and the partner's 101 lb, and the floor is off. In a window of 480 by 320, press Start lifting and go on to set 2.
   - Right answer: the whole screen is in view, since README.md says that it fits windows down to that size.
   - What it did: the footer ends 18 pixels below the window, which cuts through the words on Back and Clear the bar. With a name of 20 letters it's 50 pixels.

### For the owner to decide

These follow the rules as they're written, but could catch a lifter out.

1. **Should a full-size plate come before the count of changes?** This is README.md's question, and it arises with little leeway too. With a pair each of 45, 25, 10, 5 and 2.5 lb, the floor on and 5 lb of leeway for work sets, sets of 95, 115, 130 and 115 lb give the 130 a low bar at 125 lb, though a 45 alone is just as near. A set can even stray to 135 lb and sit low on 25, 10 and 10 lb with the 45s in the rack, as a 120 lb set did with 15 lb of leeway, between the partner's two sets that were pinned at that stack.
2. **Should a warm-up stay under a work set that has the same target?** With a pair each of 45, 35, 5 and 2.5 lb among the plates, and the floor on, a 130 lb warm-up gets 135 lb, and its 130 lb work set gets 130 lb. A warm-up's closest load can also match a heavier work set: with pairs of 45 and 10 lb, a 110 lb warm-up gets its work set's 135 lb, with a loud flag.
3. **Should a pinned warm-up that's as heavy as its work set get a warning?** A 300 lb warm-up that's pinned at 315 lb, before a 315 lb work set, has none, since that's within 5%.
4. **Should Ctrl+Z in a field undo the edit that Enter just made?** Pin a 165 lb set, type 225 as its target, and press Enter and then Ctrl+Z. Only the typing is undone, so the field says 165 beside a bar of 225 lb. Leaving the field makes it 165 lb again, without the pin.
5. **Should a midway target take the heavier load where that saves changes?** With a pair each of 45 and 5 lb among the plates, and no 2.5s, work sets of 145, 140 and 145 lb take 6 changes, and the overview says that no plan takes fewer. Pressing Above on the second gives 4, and misses by the same 5 lb.

The limits that you've already accepted are as README.md gives them. For instance, 285 lb got twelve 10s on each end, and a 15 kg plate is said to sit low.
