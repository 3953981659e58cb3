// A set's notices, in the order that each screen has them. Each decides for itself whether to show.
import ../rules/step { Step }
import ./flag { Flag }
import ./lost_pin { LostPin }
import ./low_note { LowNote }
import ./pin_warning { PinWarning }
import ./stray_note { StrayNote }

pub view ListNotices(number: Int, step: Step) {
  <WeightNotices number={number} step={step}/>
  <LowNote step={step}/>
  <LostPin step={step}/>
}

// The notices about the weight get a box of their own, which takes the caller's class.
pub view LiftingNotices(number: Int, step: Step, ...div) {
  <LowNote step={step}/>
  <div ...><WeightNotices number={number} step={step}/></div>
}

view WeightNotices(number: Int, step: Step) {
  <PinWarning number={number} step={step}/>
  <Flag number={number} step={step}/>
  <StrayNote step={step}/>
}
