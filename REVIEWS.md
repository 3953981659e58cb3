# Reviews

## 2027-01-08, a second look

I looked where the review below didn't, and use the same bar and leeways. I found no wrong plan, lost save or panic, but one wrong figure in the overview and two small bugs in the layout. That review's bug is still there, and its questions are still open.

### What I tried

All of it was on the released page, in Chromium. Touch and high contrast were emulated.

- Ties and larger racks: 1,351 workouts of 4 to 20 pairs and up to 30 sets, against a separate search of every choice of plates. Each plan that was called the shortest was so, and broke its ties as README.md says. Of the 33 whose search was cut short, one had a shorter plan, with 96 changes in place of 102.
- The overview's two savings on 150 workouts, and Share the bar's counts on 50. Only "saved by planning" was ever wrong.
- 725 random actions on the real controls, in runs that were then undone, redone and reloaded. Nothing on the page was stale.
- The stack editor, dragging by touch and by keyboard, Escape and Ctrl+Z during a drag, and moving or removing sets while lifting.
- A printed PDF, dark mode, high contrast, blocked storage, and the browser's Back button after another tab's edit.

### Bugs

1. **"Saved by planning" can count changes that planning didn't save.** The plan itself is right.
   - Input: two pairs of 25 lb and one each of 45 and 5 lb, with work sets of 135 and 145 lb.
   - Right answer: no saving. Loading the heaviest plate first gives 45, and then 45 and 5 lb. That's the page's own plan, with 4 changes.
   - What it did: it says "2 saved by planning", and "Giving each set its closest load, heaviest plate first, would take 6." Taking away a pair of 25s, which neither set needs, makes the saving vanish. The figure was off in 9 of the 150 workouts, from 2 too low to 8 too high.
2. **In high contrast, the units are cut off.**
   - Input: any workout, with the system's high contrast on (`forced-colors: active`), in a window of 1280 by 900.
   - Right answer: each unit's menu reads "lb", "kg" or "%", since a target means nothing without it.
   - What it did: they show just "l", "k" or half of the "%". In a warm-up's row, "Partner" is cut to "P…".
3. **On a narrow phone, Undo covers part of the title.** The buttons still work, and the amount will depend on the phone's fonts.
   - Input: the example, on a touch screen of 320 by 568.
   - Right answer: the title and the buttons don't overlap.
   - What it did: Undo lies over the last 29 pixels of "Sequence". Once the main button says "Resume set 2" it's 52 pixels, and 12 on a screen that's 360 wide.

### For the owner to decide

1. **Should Resume pass over sets that haven't been lifted?** It follows the set that was showing, wherever that's moved. Enter your 135, 185, 225 and 275 lb, and then the partner's 65, 85 and 95 lb. Lift as far as set 4, close the screen, and pick Share the bar's "Take turns". Resume opens set 7 of 7 with every set marked as reached, and then says "That's the workout", though the partner hasn't lifted. Dragging the current set to the end, to put it off, skips the rest in the same way.
2. **Should skipping a set by removing it lose the place?** Stop at set 4 of 6 and remove that set. The button goes back to "Start lifting", and Undo brings back the set but not the place. README.md's limits name only a reload as forgetting it.
3. **Should the stack editor keep its weight in view on a phone?** At 375 by 667, the example's set 7 opens scrolled to the bottom, with the total and the target out of sight. So a stack is built and pinned without seeing what it weighs, unless you scroll up.

## 2027-01-08, after "Lifting from the floor"

I found no wrong plan, lost save or panic, and one small bug in the layout. Unless a case says otherwise, it has a 45 lb bar, no collars, 5% leeway for warm-ups and 0 for work sets.

### What I tried

All of it was on the released page, in Chromium.

- About 2,000 random workouts of up to six pairs and ten sets, against a separate model of README.md's rules that tries every stack. They mixed units, collars, pins, chosen loads, Exact, both leeways and the floor. Every stack was allowed, and the counts of changes, weights, flags, notices and instructions agreed. I didn't compare how ties are broken.
- 146 workouts on racks of 17 to 25 pairs, where the search was cut short. Pinning a planned stack never changed the count, and leaving out the kilogram plates never gave a shorter plan that met the targets.
- The largest inputs. 60 sets on 25 pairs opened in about a second. On 60 odd sizes, with work sets straying, they took 14 s, and Share the bar up to 24 s.
- Odd numbers and names, typing and then clicking or dragging, double clicks, 1,005 edits and Undo, two tabs, a damaged save, full storage and a killed browser.
- The lifting screen through edits and going back, and in 29 window sizes. The low-bar note never made it overflow a window that it fitted without the note.

### Bug

1. **The lifting screen doesn't always fit 480 by 320.** It's small, since the screen scrolls and the buttons can still be pressed.
   - Input: three pairs of 45 lb, two each of 25 and 10 lb, and one each of 35, 5 and 2.5 lb and of 20, 15, 10 and 1.25 kg. The work sets are your 405 lb and the partner's 101 lb, and the floor is off. In a window of 480 by 320, press Start lifting and go on to set 2.
   - Right answer: the whole screen is in view, since README.md says that it fits windows down to that size.
   - What it did: the footer ends 18 pixels below the window, which cuts through the words on Back and Clear the bar. With a name of 20 letters it's 50 pixels.

### For the owner to decide

These follow the rules as they're written, but could catch a lifter out.

1. **Should a full-size plate come before the count of changes?** This is README.md's question, and it arises with little leeway too. With a pair each of 45, 25, 10, 5 and 2.5 lb, the floor on and 5 lb of leeway for work sets, sets of 95, 115, 130 and 115 lb give the 130 a low bar at 125 lb, though a 45 alone is just as near. A set can even stray to 135 lb and sit low on 25, 10 and 10 lb with the 45s in the rack, as a 120 lb set did with 15 lb of leeway, between the partner's two sets that were pinned at that stack.
2. **Should a warm-up stay under a work set that has the same target?** With a pair each of 45, 35, 5 and 2.5 lb among the plates, and the floor on, a 130 lb warm-up gets 135 lb, and its 130 lb work set gets 130 lb. A warm-up's closest load can also match a heavier work set: with pairs of 45 and 10 lb, a 110 lb warm-up gets its work set's 135 lb, with a loud flag.
3. **Should a pinned warm-up that's as heavy as its work set get a warning?** A 300 lb warm-up that's pinned at 315 lb, before a 315 lb work set, has none, since that's within 5%.
4. **Should Ctrl+Z in a field undo the edit that Enter just made?** Pin a 165 lb set, type 225 as its target, and press Enter and then Ctrl+Z. Only the typing is undone, so the field says 165 beside a bar of 225 lb. Leaving the field makes it 165 lb again, without the pin.
5. **Should a midway target take the heavier load where that saves changes?** With a pair each of 45 and 5 lb among the plates, and no 2.5s, work sets of 145, 140 and 145 lb take 6 changes, and the overview says that no plan takes fewer. Pressing Above on the second gives 4, and misses by the same 5 lb.

The limits that you've already accepted are as README.md gives them. For instance, 285 lb got twelve 10s on each end, and a 15 kg plate is said to sit low.
