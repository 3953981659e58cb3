// The sets, racks and workouts that tests are made from.
import ./rack { Rack }
import ./weight { Amount, Weight, kg, lb }
import ./workout { Bar, Leeway, LiftSet, Workout, no_leeway }

pub fn work(pounds: Amount) -> LiftSet { LiftSet { id: 0, target: lb(pounds) } }
pub fn warm_up(pounds: Amount) -> LiftSet { LiftSet { ..work(pounds), kind: :warm_up } }
pub fn partners(set: LiftSet) -> LiftSet { LiftSet { ..set, lifter: :second } }
pub fn exact(set: LiftSet) -> LiftSet { LiftSet { ..set, is_exact: true } }
pub fn pinned(set: LiftSet, pounds: [Amount]) -> LiftSet { LiftSet { ..set, pin: pounds.map(lb) } }

pub fn by_pounds(amount: Amount) -> Leeway { Leeway { amount, measure: :lb } }

// There are few sizes, so that generated racks repeat them, and some add up to others.
pub table Plate | size: Weight {
  lb45          | lb(45)
  lb35          | lb(35)
  lb25          | lb(25)
  lb10          | lb(10)
  kg20          | kg(20)
  kg10          | kg(10)
}

pub type FewPairs = List<Plate> where it.size <= 5

// With so few loads, most targets are flagged and every answer can be worked out by hand.
pub const small_pairs = [lb(45), lb(35), lb(25), lb(10)]

// These make 220 lb with five plates, and 225 lb with two, so straying saves changes.
pub const large_pairs = [lb(45), lb(45), lb(45), lb(25), lb(10), lb(10), lb(5), lb(2.5)]

// These make every 5 lb from the bar up, so no round target is flagged.
pub const gapless_pairs = [lb(45), lb(45), lb(25), lb(25), lb(10), lb(10), lb(5), lb(2.5)]

// The owner's plates on deadlift day. They make 165 lb both with a full-size plate and without.
pub const floor_pairs = [lb(45), lb(45), lb(35), lb(25), lb(25), lb(10), lb(5)]

// One each of 1 lb, 2 lb and so on to 30 lb, which make too many stacks to try them all.
pub fn crowded_pairs() -> List<Weight> { List.filled_by(30, at => lb(Amount(at + 1))) }

pub fn rack_of_pairs(pairs: [Weight]) -> Rack { Rack { plates: pairs + pairs } }

// The sets are given ids from 1 up.
pub fn workout_of(
  rack: Rack,
  sets: [LiftSet],
  bar: Bar = Bar {},
  leeway: Leeway = Leeway {},
  work_leeway: Leeway = no_leeway,
  is_from_floor: Bool = false,
) -> Workout {
  var workout = Workout(bar: bar, rack: rack, leeway: leeway)
  workout.work_leeway = work_leeway
  workout.is_from_floor = is_from_floor
  workout.add_sets(sets)
  workout
}

// The owner's day, with 0.25 lb collars. He and the partner take turns at four warm-ups and four
// work sets each.
pub fn long_day(work_leeway: Leeway) -> Workout {
  pounds: List<Amount> = [45, 45, 45, 35, 25, 25, 10, 10, 5, 5, 2.5, 1.25]
  kilos: List<Amount> = [25, 20, 15, 10, 5, 2.5, 1.25]
  targets: List<Amount> = [
    135, 65, 225, 95, 275, 115, 315, 135, 365, 155, 405, 165, 405, 165, 335, 145,
  ]
  sets = List.filled_by(targets.size, at => LiftSet {
    id: 0,
    lifter: if at % 2 == 0 { :first } else { :second },
    kind: if at < 8 { :warm_up } else { :work },
    target: lb(targets[at]),
  })

  rack = rack_of_pairs(pounds.map(lb) + kilos.map(kg))
  workout_of(rack, sets, bar: Bar { collar: lb(0.25) }, work_leeway: work_leeway)
}
