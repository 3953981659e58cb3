// The workout that's open, and its plan.
import ./rules/example
import ./rules/loads { Loads }
import ./rules/plan { make_plan }

pub var workout = example.squat_day()

live rack = @workout.rack
pub live loads = Loads(@rack)
pub live plan = make_plan(@workout, @loads)
pub live has_collars = @workout.bar.collar.mass() > 0
