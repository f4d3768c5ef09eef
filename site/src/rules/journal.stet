// One map's plan as this tab knows it, with the steps that Undo and Redo go through.
import extra/undo { History }
import ./level { Edit, Level, Plan }

pub type Journal { pub readonly plan: Plan, history: History<Plan> }

pub fn Journal.new(plan: Plan) -> Journal { Journal { plan, history: History<Plan>.new(100) } }

pub fn Journal.can_undo(self) -> Bool { @history.can_undo() }

pub fn Journal.can_redo(self) -> Bool { @history.can_redo() }

pub fn Journal.make(edit self, level: Level, change: Edit) {
  @history.record(@plan)
  @plan = level.edited(@plan, change)
}

pub fn Journal.step_back(edit self) { @history.undo(edit @plan) }

pub fn Journal.step_forward(edit self) { @history.redo(edit @plan) }
