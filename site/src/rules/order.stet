// Ways for two lifters to share the bar.
import ./workout { LiftSet, Lifter }

pub table Order | label: Str {
  turns         | "Take turns"
  lighter_next  | "Lighter set goes next"
  one_at_a_time | "One lifter, then the other"
}

// Weaves the two lifters' sets together. Whoever is first now leads, where the order allows.
pub fn arrange(sets: [LiftSet], order: Order) -> List<LiftSet> {
  // Each lifter has the same sets as before, in the same order.
  claim is_permutation(result, sets)
  claim every lifter: Lifter {
    result.filter(set => set.lifter == lifter) == sets.filter(set => set.lifter == lifter)
  }

  leader = sets.first()?.lifter else :first
  follower = if leader == :first { Lifter.second } else { :first }
  leads = sets.filter(set => set.lifter == leader)
  follows = sets.filter(set => set.lifter == follower)
  var woven = List<LiftSet>(), led = 0, followed = 0
  while led < leads.size or followed < follows.size {
    invariant 0 <= led <= leads.size and 0 <= followed <= follows.size
    invariant woven.filter(set => set.lifter == leader) == leads[..led]
    invariant woven.filter(set => set.lifter == follower) == follows[..followed]
    invariant is_permutation(woven, leads[..led] + follows[..followed])

    if is_leaders_turn(order, leads.get(led), follows.get(followed), led - followed) {
      woven.push(leads[led])
      led += 1
    } else {
      woven.push(follows[followed])
      followed += 1
    }
  }

  woven
}

fn is_leaders_turn(
  order: Order,
  next_lead: read LiftSet?,
  next_follow: read LiftSet?,
  sets_ahead: Int,
) -> Bool {
  lead = next_lead else return false
  follow = next_follow else return true
  match order {
    :turns => sets_ahead <= 0
    :lighter_next => lead.target.mass() <= follow.target.mass()
    :one_at_a_time => true
  }
}
