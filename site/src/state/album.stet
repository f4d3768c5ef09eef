// The work and the stamps for each map, which the browser keeps between visits.
import storage
import ./game
import ../rules/journal { Work }
import ../rules/level { Level }
import ../rules/save { Album }
import ../rules/stamps { Stamp }

live saved = storage.slot("caboose.album", Album {}, on.outside_change: game.follow_other_tab())

pub fn work_for(level: Level) -> Work { @saved.value.work(level.title) }

pub fn stamps_for(level: Level) -> List<Stamp> { @saved.value.stamps(level.title) }

pub fn keep_work(level: Level, work: Work) { @saved.change(it => it.keep_work(level.title, work)) }

pub fn add_stamps(level: Level, earned: [Stamp]) {
  @saved.change(it => it.add_stamps(level.title, earned))
}
