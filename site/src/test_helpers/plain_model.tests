// A plain model of the rules, in which a plan is a list of single units and turns. It mustn't use
// the preview, the mark or a shift's beat, since those are what it checks.
import ../rules/plan { Action, Plan }
import ../rules/works { Works }

pub fn one_by_one(plan: Plan) -> List<Action> {
  plan.steps.flat_map(step => List.filled(step.count, step.action))
}

// The works before any of these, and after each one that the pump gets through.
pub fn stages(take works: Works, actions: [Action]) -> List<Works> {
  var all: List<Works> = [works]
  for action in actions {
    match action {
      :turn(valve, exit) => works.turn(valve, exit)
      :pump(liquid) => loop {
        stroke = works.pump(liquid) catch _ { return all }
        if stroke.pumped == liquid { break }
      }
    }

    all.push(works)
  }

  all
}
