// Whether the layout passes, and why.
import icons { Icon }
import ../planner
import ../wording

pub view Verdict() {
  <p class="verdict" class.failing={not planner.current.passes()} role="status">
    {wording.verdict(planner.current)}
  </p>
}

pub view Checks() {
  live plan = planner.current
  live assurances = [wording.swing_assurance(@plan), wording.roof_assurance(@plan)]

  <ul class="findings">
    for index, problem in wording.problems(@plan) key index {
      <li class="failing"><Icon name={icons.triangle_alert}/>{problem}</li>
    }
    for index, assurance in @assurances key index {
      if assurance is some(sentence) { <li><Icon name={icons.check}/>{sentence}</li> }
    }
    if @plan.telescopes.is_empty() { <li class="hint">"There are no telescopes to check."</li> }
  </ul>
  if wording.own_pier_caveat(@plan) is some(caveat) { <p class="unchecked">{caveat}</p> }
}
