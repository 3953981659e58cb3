# Barbell Plate Sequence

A web page that plans the plates for every set of a workout, from a jumble of pound and kilogram plates, for two lifters who share a bar. Reaching an inner plate means removing the outer ones, so it picks stacks that can be built on, even if that puts a small plate inside a large one.

It's written in Stet, whose pages are experimental, and has been tried only in Chromium. There's no server, and the workout is saved in the browser.

    stet run --watch    # serves the page, with Node 22.15 or later
    stet test
    stet prove
    stet release        # writes the site to site/dist

## Limits

- Any edit plans the finished sets again, so the rest may take more changes from the real bar than the count says. Pin the set that's on the bar, and the rest are planned around it.
- The plan knows no sleeve length, so a stack may not fit, unless you pin one that does.
- It knows no plate's diameter either, and takes a plate as *full-size* if it weighs 44 lb or more. A lighter bumper can be just as tall, but isn't counted, so the page will say that the bar sits low on it.
- A reload forgets the place in lifting.
- A half-typed number isn't saved.
- A damaged save isn't mended. One bad value sets all of it aside, and the page has no way to get it back.
- High contrast cuts off the menus' text.
- Undo can overlap the title on a narrow phone.

## Using it

1. Enter your bar, collars and plates, and how far warm-ups and work sets may stray, in percent, pounds or kilograms. For work sets it starts at 0. On deadlift day, switch on **Lifting from the floor**.
2. Add each lifter's sets. Work sets can bring warm-ups, at about 40, 60 and 80%. Switch on **Exact** for one that mustn't stray, such as a record attempt. Drag the sets into order, or open **Share the bar**, which shows how many changes each order takes.
3. **Pin** any stack, or build your own with the pencil. The other sets are planned again at every edit.
4. **Start lifting** shows one set at a time, with what comes off and what goes on. The arrow keys work there.

Undo (Ctrl+Z) takes back up to 1000 edits, until the page is reloaded, or another tab changes the workout. Ctrl+Shift+Z is Redo. Both keys work in any field that shows part of the saved workout, unless it holds typing that isn't entered yet. Then Ctrl+Z takes back all of that typing and nothing else, and Ctrl+Shift+Z puts it back.

## The rules

These are proved of every plan that's made. That the page shows the plan as it is, with its weights and notices, is only tested. The claims are in [plan.stet](site/src/rules/plan.stet).

A set's *leeway* is how far you let it stray from its target. An Exact work set has none. Its *plain load* is its pinned weight, or else the load that you picked for it, or else the closest load to its target.

**Plates and weights**

- No set uses more plates than you own, counting both ends.
- A set's weight is the bar, both collars and the plates on both ends. A pound is exactly 0.45359237 kg, and no weight is rounded until it's shown.
- In the list, each set's instructions turn the stack before it into its own, taking plates only from the outside. The last ones clear the bar.
- The count of changes is the number of plates in those instructions.

**Which load a set gets**

- A pinned stack is kept, plate for plate, for as long as you have its plates.
- If you pick the load below or above a flagged target, an unpinned set gets it. If that side has no load, it gets the closest that there is.
- Any other set gets a load within its leeway, or else the closest that your plates allow. If two are equally close, the lighter counts as the closest.
- Letting work sets stray never takes more changes than a setting of 0, even when there are too many stacks to try them all. The saving that's counted is the difference. This is checked on every plan: both are made, and if the one with leeway were longer, the other would be used.

**Flags, warnings and notes**

- A target is flagged just when no stack of your plates makes it. The flag names the nearest loads below and above that can be made, and leaves one out only if that side has none. It's quiet just when the set's load is within its leeway.
- A pinned set gets a warning unless its load is within its leeway, or is one of the two that its flag names. Pinning the stack that the plan gave a set never raises the warning.
- A work set that's off its target gets a note, unless it has a flag or a warning. If it's outside its leeway, it always has a warning or a loud flag.

**Keeping a lifter's sets in order**

- Of a lifter's two work sets with different targets, leeway never changes which is the heavier, and never makes them equal. Each stays nearer to its own plain load than to the other's. If the other is pinned, it only has to stay on the same side of it. If their plain loads are equal, neither strays.
- A warm-up's work set is the same lifter's next one. If that has a heavier target, leeway never takes the warm-up up to or past the load that the work set gets:
  - Unless you pinned it or picked its load, the warm-up gets a load in its leeway that's lighter than the work set's plain load. If there's none, it gets its closest, which can be as heavy as the work set, or heavier.
  - The work set strays under its plain load only to a load that's heavier than any which those warm-ups may get.

No other sets are kept in order. Work sets with the same target may get different loads, and a warm-up may be heavier than the next warm-up, or than a work set whose target is no higher than its own.

**With Lifting from the floor on**

- A set counts as sitting low just when all of its plates are under 44 lb. With the switch off, none does.
- An unpinned work set gets a full-size plate if its plain load can be made with one. That it uses its leeway to get one is only tested, and [has an exception](#lifting-from-the-floor).
- An unpinned warm-up gets a full-size plate if its weight can be made with one. Unless you picked its load, it also uses its leeway to get one, as far as the order above allows.

The search for the fewest changes isn't proved. Instead, each stack that it proposes is checked whenever a plan is made, and one that failed would be replaced by a stack that's proved to keep the rules. So the rules above hold even when there are too many stacks to try them all.

These are proved of the workout, in [workout.stet](site/src/rules/workout.stet), [editing.stet](site/src/rules/editing.stet), [order.stet](site/src/rules/order.stet) and [rack.stet](site/src/rules/rack.stet).

- No edit leaves more than 60 sets, or two with the same id. Adding or repeating sets is refused just when there's no room for them all.
- Adding, repeating, removing or moving a set does just that. Those, and changing a set, leave the other sets and the gear as they were.
- Changing a set's target drops its pin and its choice of load, and keeps the rest of it.
- Share the bar keeps each lifter's sets in their order. How it weaves the two together is only tested.
- The warm-ups that a work set brings have rising targets, from no less than the bar and collars to less than the work set's target. How many there are, and their percentages, are only tested.
- Adding or removing plates changes the count of that size alone.
- The text that a workout is saved as reads back as the same workout.

These are proved of the place in lifting, in [progress.stet](site/src/rules/progress.stet).

- The set to lift is the first that isn't done. Going on from a set makes it done, and no other. Going to a set leaves just those before it done.

The compiler also checks that the page saves only through the three functions that make an edit, Undo and Redo ([app.stet](site/src/app.stet)).

**Checked at run time:** a saved workout has to keep the limits on sets, ids, plates and numbers as it's read.

**Both ends always match,** because a set has only one stack. That it's drawn on both ends is tested.

These are only tested:

- **The plan has the fewest changes,** and ties go as the choices below say, which includes a midway set that's within its leeway. So it's only tested that a set is offered all of the loads that the rules allow it. [best_plan.tests](site/src/rules/best_plan.tests) compares whole plans with trying every order of every stack, on generated workouts of up to seven pairs and eight sets. A large collection can have too many stacks to search, and the page then says that a shorter plan may exist.
- Which work sets stray to a full-size plate, and which give way, and that Lifting from the floor has no effect on the plan while it's off. Both are by the same comparison.
- That planning finishes without a panic.
- The changes that planning saved. The same comparison checks the count by hand.
- The overview's wording and when it calls a plan the shortest, the timeline, and reading and rounding numbers.
- Everything that's drawn, and that each control makes the edit that it should. That includes the timeline's fit on a screen and on paper, and the stack editor's and the lifting screen's in windows down to 320 by 568 and 480 by 320. Colors are only checked by eye.
- That the lifting screen and its buttons [keep your place](#keeping-your-place-while-lifting) by those rules, and that a new set isn't taken for a done one. Its id is drawn at random for that reason.
- That the instructions while lifting fit what's on the bar, through edits and skips.
- That the browser keeps a save, through a crash too, and that Undo and Redo bring back the right workout, with two tabs as well, and from the keys in every saved field.

## Keeping your place while lifting

- A set is *done* once you go on from it, and stays done wherever it's moved or however it's changed. An added or repeated set isn't done. A done set that's removed is still done if Undo brings it back, unless you've used Back or a mark, or started afresh, since.
- The lifting screen shows the first set in the list that isn't done, so Resume and Next set pass over just the done ones. Its marks light the done sets and the one that's showing.
- With none left, the workout is over. If an edit leaves none, the button says **Finish lifting**, and opens the screen for clearing the bar.
- Going to a set by Back or by its mark counts just the sets before it as done.
- Finishing, reloading or removing every set starts afresh.

## Lifting from the floor

The switch is for the whole workout, and is off at first. With it off, it has no effect on the plan.

- With it on, a set has a full-size plate, anywhere in its stack, if any load that the rules above allow it can be made with one. So a set may use its leeway to get one, but keeps its pin or its chosen load, and an Exact set doesn't stray.
- Of the plans that do so, it takes the one with the fewest changes, and ties go as ever.
- There's one exception, since the work sets' leeway never costs a change, even for a full-size plate. A work set that can only get the plate by straying goes without if the plan would then be longer than with a setting of 0. With 95, 115 and 95 lb and 20 lb of leeway, a 45 for the second set would take 6 changes in place of 4, so that set sits low, and the overview says why. Earlier sets come first, and each gets its plate if that fits. When there are too many stacks to try, one may go without though it would have fit.
- A set says that the bar sits low just when the switch is on and it has no full-size plate, even if it's pinned or is the bare bar.
- The overview names full-size plates as an exception to "no plan has fewer changes". What the work sets' leeway saves is counted with the switch on for both plans. "Saved by planning" compares with the same closest loads as ever, which needn't have full-size plates.

## Choices where the brief is silent

- A change is one plate going on or coming off one end, from an empty bar back to an empty bar. Of the plans with the fewest, it takes the one whose work sets miss their targets least in all, then the one whose warm-ups stray least, and then the one that carries the least iron.
- A target that's midway between two loads gets the lighter. A set whose leeway covers both gets the heavier only if that makes a better plan, by the rule above.
- The ends match plate for plate, so a 20 kg plate never balances a 45 lb one, and a single plate isn't used.
- "Saved by planning" is the count by hand less the plan's, and is shown just when that's above 0. By hand, each set gets its plain load: first the heaviest plate that still lets that be made, then the next in the same way, with pounds and kilograms ranked together. A pinned stack counts as it stands.
- Holding a warm-up under its work set can take more changes than the closest loads would. The overview then shows no saving. If that rule, or one that keeps work sets in order, has narrowed any leeway, it's named as an exception to "no plan has fewer changes". So are Exact sets, unless the setting is 0.
- The overview says how many changes the work sets' leeway saves against 0, if any. "Saved by planning" still compares with the closest loads, so the two aren't to be added up.
- The work sets' leeway starts in pounds. A set whose chosen side has no load doesn't stray from its closest.
- The Exact switch keeps a set's pin and its choice of load, is copied by Repeat, and outlasts a change of target. It does nothing to a warm-up, so it's hidden there, and remembered. The lifting screen says "Exact" in place of "Work set", so that the line doesn't grow.
- A warm-up that can't be made exactly is flagged too, but quietly if it's within its leeway.
- A pin's warning is in the list and on the lifting screen, with a button that unpins the set. It goes by the whole leeway, so a set that's pinned at another's weight, within that, has no warning.
- Changing a set's target drops its pin and its choice of load, and choosing a load drops its pin. A pin whose plates have gone gives way, with a notice, and holds again if they come back.
- While lifting, the instructions start from the stack that was shown for the set before. Where the page can't tell what's on the bar, it lists the whole stack instead: after going back or skipping, when an edit has made it another set's turn, and for a set whose stack has changed since it was shown, and the set after that one.
- On the lifting screen, Back and the main button are always wholly in view, in windows down to 320 by 568 and 480 by 320. If a long name or a tall stack leaves too little room, what's above them scrolls.
- The stack editor keeps its total, its target and its last row of buttons in view, down to those same sizes. The plates between them may scroll.
- A timeline that's too wide for the screen scrolls by whole sets, with a button on each side that counts the sets out of view. A printout has it in rows of twelve, where a block that ends in a point goes on in the next row.
- There's room for 60 sets and 120 plates. A plate weighs up to 150, in steps of 0.005, and a target up to 2000, in either unit.
- A save that's damaged, breaks those limits or repeats a set's id isn't mended. The page shows the example with a notice, and the next edit moves the old text to the storage key `workout.unread`.
- The workout is saved in Stet's `:unsent` area, which outlasts a crash. Until there's one there, a workout in plain local storage stands in, and that's never changed.
- If two tabs save within a few milliseconds of each other, or while one is busy planning, one edit may be lost, since browsers don't lock this storage.

On the machine that built it, 14 pairs of plates took under 60 ms to plan, and 25 pairs up to a third of a second. With 60 different odd sizes and 60 sets, the page pauses for about five seconds, and for up to 15 if they're all in one unit. When work sets may stray it plans twice, which takes up to about three times as long. Lifting from the floor adds little, except on a rack of very many odd sizes, where it can double the time. If work sets have to give up full-size plates, it plans once more for each, and 60 such sets took about four times as long as with the switch off.

## The code

site/src/rules has the rules, with no vars or views, [narrowing.stet](site/src/rules/narrowing.stet) works out which loads each set may have beside the others, and [search.stet](site/src/rules/search.stet) explains the search. state.stet has the saved workout, and views/ has the page's parts, each with its styles and tests.

It uses Stet's look, icons, sortable, undo, dialog, menus, toasts, tooltips and shortcuts. It leaves out extra/data_table, since sets are dragged into order and the plates are a short list of steppers, with no columns to sort or filter. It leaves out tabs so that the plan stays in view while the plates are edited. Exact and Lifting from the floor are buttons with a switch's role, and not the look's checkbox, which could slide from under a click that came straight after typing.
