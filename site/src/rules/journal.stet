// One map's plan as this tab knows it, with the steps that Undo and Redo go through.
import extra/undo { History }
import ./design { Chart }
import ./level { Edit, Level, Plan }

const most_steps = 100

// What outlasts a reload: the plan, what Clear took if that was the last change, and a draft's
// ground.
pub data Work { plan: Plan = Plan {}, cleared: Plan? = none, chart: Chart? = none }

// Each step is kept as it was first made, so that a Redo of a Clear is a Clear again.
pub type Journal { step: Work, history: History<Work>, has_gone_back: Bool = false }
  claim @history.max_steps == most_steps

pub fn Journal.new(saved: Work) -> Journal {
  claim result.work() == saved
  claim result.can_undo() == (saved.cleared is not none) and not result.can_redo()

  var history = History<Work>.new(most_steps)
  if saved.cleared is some(plan) { history.record(Work { plan, chart: saved.chart }) }
  Journal { step: saved, history }
}

// An Undo is a later change too, even one that goes back to just after a Clear.
pub fn Journal.work(self) -> Work {
  if @has_gone_back { Work { ..@step, cleared: none } } else { @step }
}

pub fn Journal.can_undo(self) -> Bool { @history.can_undo() }

pub fn Journal.can_redo(self) -> Bool { @history.can_redo() }

pub fn Journal.make(edit self, level: Level, change: Edit) {
  claim @work().cleared == (if change == :clear { some(old @work().plan) } else { none })
  claim @work().chart == old @work().chart

  @advance(Work {
    plan: level.edited(@step.plan, change),
    cleared: if change == :clear { @step.plan } else { none },
    chart: @step.chart,
  })
}

pub fn Journal.reshape(edit self, chart: Chart) {
  // An edit to a draft's ground never takes a line or a fork's setting out of its plan.
  claim @work() == Work { plan: old @work().plan, chart }

  @advance(Work { plan: @step.plan, chart })
}

fn Journal.advance(edit self, take next: Work) {
  @history.record(replace(edit @step, next))
  @has_gone_back = false
}

pub fn Journal.step_back(edit self) {
  claim if old @can_undo() { @work().cleared is none }

  if @history.undo(edit @step) { @has_gone_back = true }
}

pub fn Journal.step_forward(edit self) {
  if @history.redo(edit @step) { @has_gone_back = false }
}

// What Clear took, Undo brings back exactly, whether or not the page has been opened afresh. Redo
// then leaves things just as Clear did.
pub proof fn clear_can_be_undone(journal: Journal, level: Level, is_reloaded: Bool) {
  spec cleared = after_clear(journal, level)
  spec undone = after_undo(if is_reloaded { Journal(cleared.work()) } else { cleared })
  claim undone.work() == Work { plan: journal.work().plan, chart: journal.work().chart }
  claim after_redo(undone).work() == cleared.work()
}

// An edit to the ground is one step among the track's.
pub proof fn reshaping_can_be_undone(journal: Journal, chart: Chart) {
  spec reshaped = after_reshaping(journal, chart)
  claim after_undo(reshaped).work() == Work { ..journal.work(), cleared: none }
  claim after_redo(after_undo(reshaped)).work() == reshaped.work()
}

spec fn after_reshaping(journal: Journal, chart: Chart) -> Journal {
  var next = journal
  next.reshape(chart)
  next
}

spec fn after_clear(journal: Journal, level: Level) -> Journal {
  var next = journal
  next.make(level, :clear)
  next
}

spec fn after_undo(journal: Journal) -> Journal {
  var next = journal
  next.step_back()
  next
}

spec fn after_redo(journal: Journal) -> Journal {
  var next = journal
  next.step_forward()
  next
}
