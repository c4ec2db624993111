// Whether the layout passes, and why.
import icons { Icon }
import ../planner
import ../rules/roof
import ../wording

pub view Verdict() {
  <p class="verdict" class.failing={not planner.current.passes()} role="status">
    {wording.verdict(planner.current)}
  </p>
}

pub view Checks() {
  live plan = planner.current
  live least_headroom = @plan.telescopes.map(scope => roof.headroom(@plan.room, scope)).min()

  <ul class="findings">
    for index, problem in wording.problems(@plan) key index {
      <li class="failing"><Icon name={icons.triangle_alert}/>{problem}</li>
    }
    if @least_headroom is some(headroom) {
      if @plan.telescopes.all(scope => @plan.swings_freely(scope)) {
        <li><Icon name={icons.check}/>"Every tube swings freely."</li>
      }
      if @plan.first_struck() is none {
        <li>
          <Icon name={icons.check}/>
          "The roof clears every parked telescope by {wording.meters(headroom)} or more."
        </li>
      }
    } else {
      <li class="hint">"There are no telescopes to check."</li>
    }
  </ul>
}
