// One map's plan as this tab knows it, with the steps that Undo and Redo go through.
import extra/undo { History }
import ./level { Edit, Level, Plan }

const most_steps = 100

// What outlasts a reload: the plan, and what Clear took if that was the last change.
pub data Work { plan: Plan = Plan {}, cleared: Plan? = none }

// Each step is kept as it was first made, so that a Redo of a Clear is a Clear again.
pub type Journal { step: Work, history: History<Work>, has_gone_back: Bool = false }
  claim @history.max_steps == most_steps

pub fn Journal.new(saved: Work) -> Journal {
  claim result.work() == saved
  claim result.can_undo() == (saved.cleared is not none) and not result.can_redo()

  var history = History<Work>.new(most_steps)
  if saved.cleared is some(plan) { history.record(Work { plan }) }
  Journal { step: saved, history }
}

// An Undo is a later change too, even one that goes back to just after a Clear.
pub fn Journal.work(self) -> Work {
  if @has_gone_back { Work { plan: @step.plan } } else { @step }
}

pub fn Journal.can_undo(self) -> Bool { @history.can_undo() }

pub fn Journal.can_redo(self) -> Bool { @history.can_redo() }

pub fn Journal.make(edit self, level: Level, change: Edit) {
  claim @work().cleared == (if change == :clear { some(old @work().plan) } else { none })

  before = @step
  @step = Work {
    plan: level.edited(before.plan, change),
    cleared: if change == :clear { before.plan } else { none },
  }

  @history.record(before)
  @has_gone_back = false
}

pub fn Journal.step_back(edit self) {
  claim if old @can_undo() { @work().cleared is none }

  if @history.undo(edit @step) { @has_gone_back = true }
}

pub fn Journal.step_forward(edit self) {
  if @history.redo(edit @step) { @has_gone_back = false }
}

// What Clear took, Undo brings back exactly, whether or not the page has been opened afresh. Redo
// then leaves things just as Clear did.
pub proof fn clear_can_be_undone(journal: Journal, level: Level, is_reloaded: Bool) {
  spec cleared = after_clear(journal, level)
  spec undone = after_undo(if is_reloaded { Journal(cleared.work()) } else { cleared })
  claim undone.work() == Work { plan: journal.work().plan }
  claim after_redo(undone).work() == cleared.work()
}

spec fn after_clear(journal: Journal, level: Level) -> Journal {
  var next = journal
  next.make(level, :clear)
  next
}

spec fn after_undo(journal: Journal) -> Journal {
  var next = journal
  next.step_back()
  next
}

spec fn after_redo(journal: Journal) -> Journal {
  var next = journal
  next.step_forward()
  next
}
