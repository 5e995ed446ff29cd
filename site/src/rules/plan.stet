// What the player has asked the pump and the valves to do, in order.
import json { Json }
import ./grid { Spot }
import ./liquid { Liquid }

pub type Action = pump(Liquid) | turn(valve: Spot, exit: Spot)
pub Action is Json
pub type Count = Int where it >= 1

// An action that's done `count` times, such as a batch of one dye.
pub data Step is Json { key id: Int, action: Action, count: Count = 1 }

pub data Plan is Json { steps: List<Step> = [], next_id: Int = 0 }

// A saved plan with more units and turns than this counts as damage, since previewing a huge one
// would hang the page. A longer one can be played, but isn't saved.
pub const max_saved_length = 100_000

// More of the same liquid makes the last batch longer, and a valve that's turned twice running
// only needs to go to its final setting.
pub fn Plan.add(edit self, action: Action, count: Count = 1) {
  spec before = (old self).actions()
  spec replaces_turn = action is :turn(valve, _)
    and old @steps.last()?.action is some(:turn(turned, _))
    and turned == valve
  claim if not replaces_turn { @actions() == before + repeated(action, count) }
  claim if replaces_turn {
    last = old @steps.size - 1
    @steps == old @steps[..last] + [Step { ..old @steps[last], action }]
  }

  if edit @steps.last() is some(last) {
    match (last.action, action) {
      (:pump(batch), :pump(liquid)) if batch == liquid => {
        last.count += count
        return
      }
      (:turn(turned, _), :turn(valve, _)) if turned == valve => {
        last.action = action
        return
      }
      else => {}
    }
  }

  @steps.push(Step { id: @next_id, action, count })
  @next_id += 1
}

// Follows the plan with a copy of itself. Unlike `add`, this keeps every turn.
pub fn Plan.double(edit self) {
  claim @actions() == (old self).actions() + (old self).actions()

  seam = @steps.size
  for index in 0..seam { @steps.push(Step { ..@steps[index], id: @next_id + index }) }
  @next_id += seam
  @join_at(seam)
}

// Takes one unit off a batch, or takes a turn out of the plan.
pub fn Plan.shorten(edit self, index: Size) {
  require index < @steps.size
  claim @size() == (old self).size() - 1
  spec step = old @steps[index]
  claim @actions()
    == spelled_out(old @steps[..index])
      + repeated(step.action, step.count - 1)
      + spelled_out(old @steps[index + 1..])
  claim if index == 0 { (old self).actions() == [step.action] + @actions() }

  if @steps[index].count > 1 { @steps[index].count -= 1 } else { _ = @steps.remove(index) }
}

// This stays true when the steps have been pumped or taken out, since each of them used up an id.
pub fn Plan.has_had_steps(self) -> Bool { @next_id != 0 or not @steps.is_empty() }

// How many units and turns come before a step.
pub fn Plan.start_of(self, index: Size) -> Int {
  require index <= @steps.size
  claim result == spelled_out(@steps[..index]).size

  @steps[..index].sum(step => step.count)
}

// How many units and turns there are in all.
pub fn Plan.length(self) -> Int {
  claim result == @size() and result == @actions().size
  claim (result == 0) == @steps.is_empty()

  @start_of(@steps.size)
}

// The step that has the unit or turn at this position, counting from 0.
pub fn Plan.step_at(self, position: Int) -> Size {
  require position >= 0
  claim result < @steps.size
  spec start = spelled_out(@steps[..result]).size
  claim start <= position < start + @steps[result].count

  var end = 0
  for index, step in @steps {
    end += step.count
    if position < end { return index }
  }

  panic("the position is in the plan")
}

// Keeps this many units and turns, and returns the rest. A batch may be cut in two.
pub fn Plan.split_off(edit self, kept: Int) -> List<Step> {
  claim @actions().size == kept and @actions() + spelled_out(result) == (old self).actions()

  if kept == @length() { return [] }
  index = @step_at(kept)
  inside = kept - @start_of(index)
  var later: List<Step> = @steps[index..]
  @steps.truncate(index)
  if inside > 0 {
    @steps.push(Step { ..later[0], count: Count(inside) })
    later[0] = Step { ..later[0], id: @next_id, count: Count(later[0].count - inside) }
    @next_id += 1
  }

  later
}

// If the step at this index and the one before it are batches of one liquid, they become one.
pub fn Plan.join_at(edit self, index: Size) {
  claim @actions() == (old self).actions()

  if index == 0 or index >= @steps.size { return }
  step = @steps[index]
  if step.action is :pump(_) and @steps[index - 1].action == step.action {
    @steps[index - 1].count += step.count
    _ = @steps.remove(index)
  }
}

pub spec fn Plan.size(self) -> Int { @steps.sum(step => step.count) }

// All that the plan asks for, one unit or one turn at a time.
pub spec fn Plan.actions(self) -> [Action] { spelled_out(@steps) }

pub spec fn spelled_out(steps: [Step]) -> [Action] {
  steps.flat_map(step => repeated(step.action, step.count))
}

pub spec fn repeated(action: Action, count: Int) -> [Action] {
  range_list(0, count).map(_ => action)
}
