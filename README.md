# Barbell Plate Sequence

This web page plans the plates for every set of a workout, from a jumble of pound and kilogram plates, for one lifter or two who share a bar. Reaching an inner plate means removing the outer ones, so it picks stacks that can be built on, even if that puts a small plate inside a large one. It has no server, and saves the workout in your browser.

## Plan a workout

With Stet and Node 22.15 or later, run this in the project's folder, and open the address that it prints.

    stet run --watch

A first visit shows an example squat day, which you'll replace with three sets of your own.

1. Press **Start empty**. That leaves a 45 lb bar with no collars.
2. Under **Your plates**, type 45 and press **Add a pair**. Do the same for 25.
3. Under **Add sets**, type 95 as the weight and press **Add**. Do the same for 185, and for 95 again.

The page draws the bar for each set, and says what to do on each end:

| Set | Weight | Instructions | Stack, from the inside out |
|-|-|-|-|
| 1 | 95 lb | On 25 lb | 25 lb |
| 2 | 185 lb | On 45 lb | 25 lb, 45 lb |
| 3 | 95 lb | Off 45 lb | 25 lb |
| To finish | | Off 25 lb | |

The overview at the top says "4 plate changes on each end" and "4 saved by planning", since loading the heaviest plate first would take 8. Press **Start lifting** to see one set at a time, and go through them with the buttons or the arrow keys.

Every edit plans the sets again. For a real workout, you can also do these things:

- Enter your bar and collars, and give a set to either lifter. Drag the sets into order, or open **Share the bar**, which shows how many changes each order takes.
- Say how far warm-ups and work sets may stray from their targets to save changes. That's their *leeway*. Switch on **Exact** for a set that mustn't stray, such as a record attempt.
- Pick the load below or above a target that your plates can't make. Such a target is *flagged*.
- **Pin** a stack that you want to keep, or build your own with the pencil.
- Switch on **Lifting from the floor** on deadlift day.

## What is proved, and what is only tested

A rule below that ends with "(proved)" holds for every workout, by a proof that Stet's compiler checks. **The other rules are only tested,** unless they say how they're checked. So is everything that the page shows, and that each control does what it should. Colors are only checked by eye.

In short, it's proved that a plan uses only your plates, adds up their weight, keeps your pins and leeway, and flags each target that it can't make. It's only tested that the plan has the fewest changes, that a set is offered all of the loads that the rules allow it, and that planning finishes without a panic.

The search for the fewest changes isn't proved. Instead, each stack that it proposes is checked whenever a plan is made, and one that failed would be replaced by a stack that's proved to keep the rules. [best_plan.tests](site/src/rules/best_plan.tests) compares whole plans and their counts with trying every order of every stack, on generated workouts of up to seven pairs and eight sets.

## The rules

A set's *plain load* is its pinned weight, or else the load that you picked for it, or else the closest load to its target. If two loads are equally close, the lighter counts as the closest.

### Plates and changes

- No set uses more plates than you own, counting both ends (proved).
- A set has one stack for both ends, so they always match plate for plate. A 20 kg plate never balances a 45 lb one, and a single plate isn't used.
- A set's weight is the bar, both collars and the plates on both ends. A pound is exactly 0.45359237 kg, and no weight is rounded until it's shown (proved).
- In the list, each set's instructions turn the stack before it into its own, taking plates only from the outside. They start and end with an empty bar, and each plate in them counts as one *change* (proved).
- Of the plans that keep all of these rules, the page takes one with the fewest changes. Ties go to the one whose work sets miss their targets least in all, then the one whose warm-ups stray least, and then the one that carries the least iron. A set that's midway between two loads in its leeway gets the heavier only if that makes a better plan.

### Leeway

- Warm-ups have one leeway and work sets another, each in percent, pounds or kilograms. They start at 5% and 0 lb.
- Unless you pinned it or picked its load, a set gets a load within its leeway, or else the closest that your plates allow. An Exact work set has no leeway (proved).
- Exact keeps a set's pin and its picked load. It does nothing to a warm-up, so it's hidden there, and remembered.
- Letting work sets stray never takes more changes than a setting of 0, and the saving that's counted is the difference. This is checked on every plan: both are made, and if the one with leeway were longer, the other would be used (proved).
- A work set that's off its target gets a note, unless it has a flag or a pin's warning. If it's outside its leeway, it always has a warning or a loud flag (proved).

### Flags

- A target is flagged just when no stack of your plates makes it, for a warm-up too. The flag names the nearest loads below and above, and leaves one out only if that side has none. It's quiet just when the set's load is within its leeway (proved).
- If you pick a side, an unpinned set gets that load. If that side has none, the set gets the closest, and doesn't stray (proved).
- Picking a load drops the set's pin.

### Pins

- A pinned stack is kept, plate for plate, whenever you have its plates (proved).
- A pin whose plates have gone gives way, with a notice in the list, until they come back.
- A pinned set gets a warning unless its load is within its leeway, or is one of the two that its flag names. That goes by the whole leeway, even if another set has the same weight. Pinning the stack that the plan gave a set never raises the warning (proved).
- The warning is in the list and on the lifting screen, with a button that unpins the set.

### Keeping a lifter's sets in order

- Of a lifter's two work sets with different targets, leeway never changes which is the heavier, and never makes them equal. Each stays nearer to its own plain load than to the other's. If the other is pinned, it only has to stay on the same side of it. If their plain loads are equal, neither strays (proved).
- A warm-up's work set is the same lifter's next one. If that has a heavier target, leeway never takes the warm-up up to or past the load that the work set gets, by these two rules (proved):
  - Unless you pinned it or picked its load, the warm-up gets a load in its leeway that's lighter than the work set's plain load. If there's none, it gets its closest, which can be as heavy as the work set, or heavier.
  - The work set strays under its plain load only to a load that's heavier than any which those warm-ups may get.
- No other sets are kept in order. Work sets with the same target may get different loads, and a warm-up may be heavier than the next warm-up, or than a work set whose target is no higher than its own.

### Lifting from the floor

This switch is for the whole workout. It starts off, and then has no effect on the plan. With it on, the plan tries to give each set a *full-size* plate, which is one of 44 lb or more, anywhere in its stack.

- An unpinned work set gets a full-size plate if its plain load can be made with one. An unpinned warm-up gets one if any load that the rules above allow it can be made with one (proved).
- A work set also strays to get one, as far as those rules allow, unless the plan would then be longer than with a setting of 0. Earlier sets come first, and each gets its plate if that fits. With 95, 115 and 95 lb and 20 lb of leeway, a 45 for the second set would take 6 changes in place of 4, so it goes without, and the overview says why.
- A set is said to sit low just when the switch is on and it has no full-size plate, even if it's pinned or is the bare bar (proved).

### The overview

- The overview says that no plan has fewer changes, unless there were too many stacks to try. It names the exceptions: pins, picked loads, Exact sets if work sets may stray, leeway that was held back to keep sets in order, and full-size plates.
- "Saved by planning" is the count by hand less the plan's, and is shown just when that's above 0. Keeping sets in order, or giving them full-size plates, can make the plan the longer of the two.
- By hand, each set gets its plain load, with no thought for full-size plates. First goes the heaviest plate that still lets that load be made, and then the next in the same way, with pounds and kilograms ranked together. A pinned stack counts as it stands.
- The overview also says how many changes the work sets' leeway saves, if any. That compares with the same workout at a setting of 0, so the two savings aren't to be added up.
- A timeline that's too wide for the screen scrolls by whole sets, with a button on each side that counts the sets out of view. A printout has it in rows of twelve, where a block that ends in a point goes on in the next row.

### Editing

- Adding, repeating, removing or moving a set does just that, and a repeat copies all of the set, Exact included. Those edits, and changing a set, leave the other sets and the gear as they were (proved).
- Changing a set's target drops its pin and its picked load, and keeps the rest of it (proved).
- No edit leaves more than 60 sets, or two with the same id. Adding or repeating sets is refused just when there's no room for them all (proved).
- Work sets can bring warm-ups, at about 40, 60 and 80%.
- Those warm-ups have rising targets, from no less than the bar and collars to less than the work set's target (proved).
- Share the bar keeps each lifter's sets in their order (proved).
- Adding or removing plates changes the count of that size alone (proved).
- The stack editor keeps its total, its target and its last row of buttons in view, in windows down to 320 by 568 and 480 by 320. The plates between them may scroll.

### The lifting screen

- The set to lift is the first in the list that isn't *done*. Going on from a set makes it done, and no other. Going to a set, by Back or by its mark, leaves just those before it done (proved).
- Resume and Next set show that set, and the marks light it and the done ones. An Exact set says "Exact" in place of "Work set".
- A set stays done wherever it's moved or however it's changed, and an added or repeated one isn't done. A done set that's removed is still done if Undo brings it back, unless you've used Back or a mark, or started afresh, since.
- With no set left, the workout is over. If an edit leaves none, the button says **Finish lifting**, and opens the screen for clearing the bar. Finishing, reloading or removing every set starts afresh.
- The instructions start from the stack that was shown for the set before. Where the page can't tell what's on the bar, it lists the whole stack instead. That's after going back or skipping, when an edit has made it another set's turn, and for a set whose stack has changed since it was shown, and the set after that one.
- Back and the main button are always wholly in view, in windows as small as the stack editor's. If a long name or a tall stack leaves too little room, what's above them scrolls.

### Undo and saving

- Undo (Ctrl+Z) takes back up to 1000 edits, until the page is reloaded or another tab changes the workout. Ctrl+Shift+Z is Redo.
- Both keys work in any field that shows part of the saved workout, unless it holds typing that isn't entered yet. Then Ctrl+Z takes back all of that typing and nothing else, and Ctrl+Shift+Z puts it back.
- The text that a workout is saved as reads back as the same workout (proved).
- The page saves only for an edit, Undo or Redo, which the compiler checks. A half-typed number isn't saved.
- The workout is saved in Stet's `:unsent` area, which outlasts a crash. Until there's one there, a workout in plain local storage stands in, and that's never changed.
- A save is checked each time it's read. If it has one bad value, breaks a limit or repeats a set's id, all of it is set aside, and the page shows the example with a notice. The next edit moves the old text to the storage key `workout.unread`, from where the page has no way to get it back.

## Limits

- Besides its 60 sets, a workout has room for 120 plates. A plate weighs up to 150, in steps of 0.005, and a target up to 2000, in either unit.
- A large collection can have too many stacks to try. The proved rules still hold, but the overview says that a shorter plan may exist, and a work set may go without a full-size plate that would have fit.
- Any edit plans the finished sets again, so the rest may take more changes from the real bar than the count says. Pin the set that's on the bar, and the rest are planned around it.
- The plan knows no sleeve length, so a stack may not fit, unless you pin one that does.
- It knows no plate's diameter either. A bumper of under 44 lb may be as tall as a full-size plate, but the page will say that the bar sits low on it.
- If two tabs save within a few milliseconds of each other, or while one is busy planning, one edit may be lost, since browsers don't lock this storage.
- Stet's pages are experimental, and this one has been tried only in Chromium. High contrast cuts off the menus' text, and Undo can overlap the title on a narrow phone.

On the machine that built it, 14 pairs of plates took under 60 ms to plan, and 25 pairs up to a third of a second. With 60 different odd sizes and 60 sets, the page pauses for about five seconds, and for up to 15 if they're all in one unit. When work sets may stray it plans twice, which takes up to about three times as long. Lifting from the floor adds little, except on a rack of very many odd sizes, where it can double the time. If work sets have to give up full-size plates, it plans once more for each, and 60 such sets took about four times as long as with the switch off.

## The code

`stet test` runs the tests, `stet prove` checks the proofs, and `stet release` writes the site to site/dist.

[site/src/rules](site/src/rules) has the rules, with no vars or views. Start at [plan.stet](site/src/rules/plan.stet), which takes a workout through these files:

1. [goal.stet](site/src/rules/goal.stet) works out which loads each set may have.
2. [narrowing.stet](site/src/rules/narrowing.stet) narrows those, to keep a lifter's sets in order.
3. [search.stet](site/src/rules/search.stet) proposes the stacks with the fewest changes.
4. [checking.stet](site/src/rules/checking.stet) checks them, and makes the plan.
5. [figures.stet](site/src/rules/figures.stet) works out what the overview says about it.

The proved rules of a plan are spelled out in [guarantees.stet](site/src/rules/guarantees.stet), and claimed in plan.stet. The other claims stand with their code, in step.stet, workout.stet, editing.stet, order.stet, rack.stet and progress.stet.

In site/src, state.stet has the saved workout, session.stet has the lifting that's under way, and views/ has the page's parts, each with its styles and tests. The tests share the sets and racks in rules/fixtures.tests, and the page's helpers in garage.tests. A slow model or a spec function may look like the code that it checks, and is kept apart from it on purpose.

The page uses Stet's look, icons, sortable, undo, dialog, menus, toasts, tooltips and shortcuts. It leaves out extra/data_table, since sets are dragged into order and the plates are a short list of steppers, with no columns to sort or filter. It leaves out tabs so that the plan stays in view while the plates are edited. Exact and Lifting from the floor are buttons with a switch's role, and not the look's checkbox, which could slide from under a click that came straight after typing.
