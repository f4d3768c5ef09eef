// Decides when Finish or Tighten is offered. Each of them still checks the tour for itself.
//
// A tour that earns the offer leaves a fingerprint of the map's work, and the offer stands whenever
// the work has that fingerprint.
import crc
import json { Json }
import ./design { Design }
import ./journal { Work }
import ./level { Plan }
import ./puzzle { in_order, most_postcards }
import ./shelf { Source }

// Whether a grand tour earns the offer, which is Finish on a draft and Tighten on a finished map.
pub fn is_earned(source: Source, postcards: Int, meters: Int) -> Bool {
  match source {
    :draft(_) => postcards <= most_postcards
    :finished(puzzle) => meters < puzzle.meters()
  }
}

// Fingerprints are saved, so this has to go on being written as it is.
data Standing is Json { chart: Design?, plan: Plan }

fn Standing.checksum(self) -> u32 { crc.crc32(0, json.encode(self)) }

// The order in which forks were set, or pieces were added, makes no difference.
pub fn fingerprint(work: Work) -> u32 {
  Standing {
    chart: work.chart.map(chart => in_order(chart)),
    plan: Plan { ..work.plan, thrown: work.plan.thrown.sorted_by(fork => (fork.x, fork.y)) },
  }.checksum()
}

pub fn stands(toured: u32, work: Work) -> Bool {
  current = fingerprint(work)
  toured == current or carried_over(toured, work) == current
}

// The fingerprint to keep when this work changes. An older page's has the forks and the pieces in
// the order that they came, so it's brought up to date while that order is still known.
pub fn carried_over(toured: u32, work: Work) -> u32 {
  is_older = toured == Standing { chart: work.chart, plan: work.plan }.checksum()
  if is_older { fingerprint(work) } else { toured }
}
