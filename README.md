# The Caboose Takes a Tour

A puzzle in a web page. The caboose has no brakes and can't be steered, so you draw its track first.
Each fork flips after use, which lets a small layout send it a different way on every lap. Get it
through every village and into the shed, and it sends you postcards on the way.

    stet run --watch    # serves the page, and prints its address
    stet test           # the page tests need Chromium
    stet prove

It's written in Stet, whose pages are experimental. It has only been tried in Chromium.

## How to play

- **Drag on the map** to draw track. Start or finish on other track, at a slant, to join it. Back up
  along a stroke to shorten it. With a keyboard, the arrows move the pen and Enter lowers and lifts it.
- **Click a fork** to choose which way it points at the start, and then **release the caboose**.
- There are seven maps. Each has a stamp for a full tour, one for a short tour, and one for sending a
  given strip of postcards. The browser keeps your track and your stamps.

## The rules

These are **proved**, for any track:

- A switch flips once each time the caboose leaves by one of its branches, and at no other time. The
  caboose takes the branch that the switch was set to, and never leaves the rails.
- A trip is called endless only when position, direction and every switch setting repeat, and at the
  first such repeat. Such a trip would never reach the shed, however long it ran.
- No way through any joint turns by more than 30°. A rail that would is refused, and one that joins
  gently, where the joint has room, is accepted.
- A layout never has more forks than its allowance, or more of the bridges that were found. Finding
  where a line needs a bridge is only tested. A line that's refused changes nothing.
- The postcards are in visiting order, and each is from a real visit. Every visit sends one, unless
  that village sent the one before.
- The Grand tour stamp goes to just those trips that visit every village and end in the shed, and no
  trip earns another stamp without it.

These are **only tested**:

- Working out a trip comes to an end. It has finitely many states, but that argument isn't in a proof.
- How a stroke is smoothed, snapped and laid, and the refusals for water, crags, crowding and long bridges.
- The other two stamps, and that all three can be earned on every map.
- All that the page shows and saves, including its playback of the trip. Nothing checks how it sounds.

## Where the brief was silent

- The brief says both that a switch flips when it's "crossed", and that it flips when the caboose
  leaves by a branch. The page follows the second, so coming in from a branch flips nothing.
- Every loose end has a buffer that bounces the caboose back, so the shed and an endless loop are the
  only endings. An endless trip sends no more postcards after its first repeat.
- A stroke that meets track at up to about 55° is eased into a curve that keeps the 30° rule. A steeper
  one isn't eased, and so is refused. So is a hairpin.
- One bridge is an unbroken stretch over water or track, of up to about 150 m. There are no level
  crossings, and no joins on a bridge.
- The track can't be changed during a trip. A change after it, or from another tab, calls the caboose back.

## The code

In site/src, rules/ has no vars or views, and holds every claim. Start with track.stet, caboose.stet and
trip.stet. state/ has the plan, the pen and the ride, map/ draws the map, and panels/ draws the rest.

The page uses Stet's look, icons, tabs, dialog, shortcuts and undo. It leaves out extra/zoomable, since a
drag has to draw and not pan; toasts, since a refusal belongs beside the place that caused it; and
tooltips, since each tool has its name on it.
