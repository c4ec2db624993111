// Lists the reasons that a layout fails.
import ./collisions { Hazard }
import ./layout { Layout }
import ./telescope { Id, Telescope }

pub type Fault =
  | collision(Telescope, Hazard)
  | piers_meet(Telescope, Id)
  | roof_strike(Telescope)
  | low_pier(Telescope)

// Two tubes or two piers that overlap are one fault, of the telescope with the lower id.
pub spec fn is_in(fault: Fault, plan: Layout) -> Bool {
  match fault {
    :collision(scope, :tube(id)) if id < scope.id => false
    :collision(scope, hazard) => plan.telescopes.has(scope) and plan.can_strike(scope, hazard)
    :piers_meet(scope, id) =>
      scope.id < id and plan.telescopes.has(scope) and plan.piers_meet(scope, id)
    :roof_strike(scope) => plan.telescopes.has(scope) and plan.is_in_roofs_way(scope)
    :low_pier(scope) => plan.telescopes.has(scope) and scope.pier_height < scope.mount_height
  }
}

pub fn find(plan: Layout) -> List<Fault> {
  claim every fault: Fault { result.has(fault) == is_in(fault, plan) }
  claim result.is_empty() == plan.is_safe()

  proof a_safe_layout_is_one_with_no_fault(plan)
  plan.telescopes.flat_map(scope => of_telescope(scope, plan))
}

fn of_telescope(scope: Telescope, plan: Layout) -> List<Fault> {
  claim every fault: Fault {
    result.has(fault) == match fault {
      :collision(owner, hazard) => owner == scope and own_hazards(scope, plan).has(hazard)
      :piers_meet(owner, id) =>
        owner == scope and scope.id < id and plan.piers_against(scope).has(id)
      :roof_strike(owner) => owner == scope and not plan.roof_clears(scope)
      :low_pier(owner) => owner == scope and scope.is_too_low()
    }
  }

  var found = own_hazards(scope, plan).map(hazard => Fault.collision(scope, hazard))
  found += plan.piers_against(scope)
    .filter(id => scope.id < id)
    .map(id => Fault.piers_meet(scope, id))
  if not plan.roof_clears(scope) { found.push(:roof_strike(scope)) }
  if scope.is_too_low() { found.push(:low_pier(scope)) }
  found
}

fn own_hazards(scope: Telescope, plan: Layout) -> List<Hazard> {
  claim every hazard: Hazard {
    result.has(hazard)
      == (plan.can_strike(scope, hazard) and not (hazard is :tube(id) and id < scope.id))
  }

  plan.within_reach(scope).filter(hazard => not (hazard is :tube(id) and id < scope.id))
}

proof fn a_safe_layout_is_one_with_no_fault(plan: Layout) {
  claim plan.is_safe() == every fault: Fault { not is_in(fault, plan) }

  // An overlap goes both ways, so none is lost by leaving it to the lower id.
  prove every scope in plan.telescopes {
    every other in plan.telescopes {
      plan.can_strike(scope, :tube(other.id)) == plan.can_strike(other, :tube(scope.id))
    }
  }

  prove every scope in plan.telescopes {
    every hazard: Hazard {
      if plan.can_strike(scope, hazard) {
        is_in(:collision(scope, hazard), plan)
          or any other in plan.telescopes { is_in(:collision(other, :tube(scope.id)), plan) }
      }
    }
  }

  prove every scope in plan.telescopes {
    every id: Id {
      if plan.piers_meet(scope, id) {
        is_in(:piers_meet(scope, id), plan)
          or any other in plan.telescopes { is_in(:piers_meet(other, scope.id), plan) }
      }
    }
  }

  prove every scope in plan.telescopes {
    plan.is_in_roofs_way(scope) == is_in(:roof_strike(scope), plan)
      and scope.is_too_low() == is_in(:low_pier(scope), plan)
  }
}
