// Makes the link to a finished map, and opens one that the page is given.
import browser
import router
import widgets/toasts
import ./workshop
import ../rules/link
import ../rules/puzzle { Flaw, Puzzle, most_rails }

pub fn link_to(puzzle: Puzzle) -> Text {
  "{window.origin}{window.location.pathname}#{link.share(puzzle)}"
}

task open_link {
  restart on router.fragment()

  code = router.fragment()
  if code.is_empty() { return }

  // Left in the address, it would be opened at each reload, and following it again would do
  // nothing.
  router.replace("./")
  puzzle = link.open(code) catch error {
    reason = match error {
      link.Damaged(_) => "It's damaged, or part of it is missing."
      Flaw(:breaks_limit) => "Its map breaks a limit."
      Flaw(:too_many_rails) => "Its tour has over {most_rails.with_commas()} rails."
      Flaw(:unsolved) => "Its tour doesn't earn all three stamps."
    }

    return toasts.show("That link can't be opened. {reason}", kind: :error, duration: 0s)
  }

  _ = workshop.add_and_open(:finished(puzzle))
}
