// Offers Finish or Tighten after a tour, and carries them out.
import ./game
import ./saves
import ./workshop
import ../rules/offer
import ../rules/puzzle { Flaw, NoShorter, Puzzle, most_tour_rails, recipe_for }

const too_long_notice = "This tour is too long. A finished map's has at most {most_tour_rails.with_commas()} rails, which is about 12 km."

pub live can_finish = game.is_draft and saves.is_toured(game.id)
pub live can_tighten = game.finished is not none and saves.is_toured(game.id)

// Hears of each grand tour of the open map.
pub fn consider_tour(postcards: Int) {
  if game.source is some(source) and offer.is_earned(source, postcards, game.meters_laid) {
    saves.note_tour(game.id)
  }
}

pub fn finish() {
  draft = game.chart else return
  finished = Puzzle(recipe_for(draft, game.plan)) catch flaw {
    return workshop.refuse(match flaw {
      :too_many_rails => too_long_notice
      :breaks_limit | :unsolved => "This track isn't a grand tour any more."
    })
  }

  _ = workshop.add_or_refuse(:finished(finished))
}

pub fn tighten() {
  loose = game.finished else return
  tight = loose.tightened(game.plan) catch error {
    return workshop.refuse(match error {
      Flaw(:too_many_rails) => too_long_notice
      Flaw(:unsolved) => "To tighten this map, your tour has to earn Special delivery too, since the new map keeps that goal."
      Flaw(:breaks_limit) | NoShorter(_) => "This track isn't a shorter grand tour any more."
    })
  }

  _ = workshop.add_or_refuse(:finished(tight))
}
