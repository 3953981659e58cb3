// What to take off each end and put on it, in the order that the plates are handled.
import ../rules/stack { Instructions }
import ../rules/weight { Weight }
import ./plate { PlateTag }

pub view OffAndOn(instructions: Instructions) {
  <p class="instructions">
    if instructions.changes() == 0 { <span class="muted">"Leave the bar as it is"</span> }
    <Handful verb="Off" plates={instructions.take_off}/>
    <Handful verb="On" plates={instructions.put_on}/>
  </p>
}

// For when the page can't tell what's on the bar.
pub view WholeStack(stack: [Weight]) {
  <p class="instructions">
    if stack.is_empty() { <span class="muted">"Take off any plates"</span> }
    <Handful verb="From the inside out" plates={stack}/>
  </p>
}

view Handful(verb: Str, plates: [Weight]) {
  if plates.is_empty() { return }
  <span class="handful">
    <b>"{verb} "</b>
    for at, plate in plates key at {
      <PlateTag plate={plate}/>
      " "
    }
  </span>
}
