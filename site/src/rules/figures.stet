// What the overview says about a plan, beyond its count of changes.
import ./goal { Goal }
import ./loads { Loads }
import ./stack { count_changes, has_full_size }
import ./step { Step }
import ./weight { Mass }
import ./workout { Kind }

pub data Figures {
  // The changes if each set had its plain load, and was loaded by hand.
  changes_by_hand: Int,
  // How many more changes the plan would take if work sets had no leeway.
  saved_by_straying: Int = 0,
  held_back: HeldBack,
}

// What the plan went without, to keep its other rules.
pub data HeldBack {
  // A warm-up had less than its whole leeway, to stay under its work set.
  warm_up_leeway: Bool,
  // A work set had less than its whole leeway, to keep its place among its lifter's sets.
  work_leeway: Bool,
  // A work set has no full-size plate, though its leeway has room for one.
  full_size_plate: Bool,
}

// The steps were made for `goals`. `alone` has each set's goal as it would be without the others.
pub fn figures_for(steps: [Step], goals: [Goal], alone: [Goal], loads: Loads) -> Figures {
  proved require every goal in alone { loads.rack.can_load(goal.plain) }
  claim result.saved_by_straying == 0

  Figures {
    changes_by_hand: count_by_hand(alone, loads),
    held_back: HeldBack {
      warm_up_leeway: ranges_of(:warm_up, goals) != ranges_of(:warm_up, alone),
      work_leeway: ranges_of(:work, goals) != ranges_of(:work, alone),
      full_size_plate: is_left_low(steps, goals),
    },
  }
}

fn count_by_hand(goals: [Goal], loads: Loads) -> Int {
  proved require every goal in goals { loads.rack.can_load(goal.plain) }

  stacks = goals.map(goal => if goal.is_pinned { goal.plain } else { loads.by_hand(goal.plain) })
  count_changes(stacks)
}

fn ranges_of(kind: Kind, goals: [Goal]) -> List<(Mass, Mass)> {
  goals.filter(goal => goal.kind == kind).map(goal => (goal.low, goal.high))
}

fn is_left_low(steps: [Step], goals: [Goal]) -> Bool {
  for at, step in steps {
    if goals[at].full_size_stack is not none and not has_full_size(step.stack) { return true }
  }

  false
}
