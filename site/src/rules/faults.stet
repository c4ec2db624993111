// Lists the reasons that a layout fails.
import ./collisions { Obstacle }
import ./layout { Layout }
import ./telescope { Id, Telescope }

pub type Fault =
  | collision(Telescope, Obstacle)
  | piers_meet(Telescope, Id)
  | roof_strike(Telescope)
  | low_pier(Telescope)

// Two tubes or two piers that overlap are one fault, of the telescope with the lower id.
pub spec fn is_in(fault: Fault, plan: Layout) -> Bool {
  match fault {
    :collision(scope, :tube(id)) if id < scope.id => false
    :collision(scope, obstacle) => plan.telescopes.has(scope) and plan.can_strike(scope, obstacle)
    :piers_meet(scope, id) =>
      scope.id < id and plan.telescopes.has(scope) and plan.piers_meet(scope, id)
    :roof_strike(scope) => plan.telescopes.has(scope) and plan.is_in_roofs_way(scope)
    :low_pier(scope) => plan.telescopes.has(scope) and scope.pier_height < scope.mount_height
  }
}

pub fn find(plan: Layout) -> List<Fault> {
  claim every fault: Fault { result.has(fault) == is_in(fault, plan) }
  claim result.is_empty() == plan.is_safe()

  proof a_safe_layout_is_one_with_no_fault(plan)
  plan.telescopes.flat_map(scope => of_telescope(scope, plan))
}

fn of_telescope(scope: Telescope, plan: Layout) -> List<Fault> {
  claim every fault: Fault {
    result.has(fault) == match fault {
      :collision(owner, obstacle) => owner == scope and own_obstacles(scope, plan).has(obstacle)
      :piers_meet(owner, id) =>
        owner == scope and scope.id < id and plan.piers_against(scope).has(id)
      :roof_strike(owner) => owner == scope and not plan.roof_clears(scope)
      :low_pier(owner) => owner == scope and scope.is_too_low()
    }
  }

  var found = own_obstacles(scope, plan).map(obstacle => Fault.collision(scope, obstacle))
  found += plan.piers_against(scope)
    .filter(id => scope.id < id)
    .map(id => Fault.piers_meet(scope, id))
  if not plan.roof_clears(scope) { found.push(:roof_strike(scope)) }
  if scope.is_too_low() { found.push(:low_pier(scope)) }
  found
}

fn own_obstacles(scope: Telescope, plan: Layout) -> List<Obstacle> {
  claim every obstacle: Obstacle {
    result.has(obstacle)
      == (plan.can_strike(scope, obstacle) and not (obstacle is :tube(id) and id < scope.id))
  }

  plan.within_reach(scope).filter(obstacle => not (obstacle is :tube(id) and id < scope.id))
}

proof fn a_safe_layout_is_one_with_no_fault(plan: Layout) {
  claim plan.is_safe() == every fault: Fault { not is_in(fault, plan) }

  // An overlap goes both ways, so none is lost by leaving it to the lower id.
  prove every scope in plan.telescopes {
    every other in plan.telescopes {
      plan.can_strike(scope, :tube(other.id)) == plan.can_strike(other, :tube(scope.id))
    }
  }

  prove every scope in plan.telescopes {
    every obstacle: Obstacle {
      if plan.can_strike(scope, obstacle) {
        is_in(:collision(scope, obstacle), plan)
          or any other in plan.telescopes { is_in(:collision(other, :tube(scope.id)), plan) }
      }
    }
  }

  prove every scope in plan.telescopes {
    every id: Id {
      if plan.piers_meet(scope, id) {
        is_in(:piers_meet(scope, id), plan)
          or any other in plan.telescopes { is_in(:piers_meet(other, scope.id), plan) }
      }
    }
  }

  prove every scope in plan.telescopes {
    plan.is_in_roofs_way(scope) == is_in(:roof_strike(scope), plan)
      and scope.is_too_low() == is_in(:low_pier(scope), plan)
  }
}
