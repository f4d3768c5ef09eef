# The Caboose Takes a Tour

A puzzle in a web page. The caboose has no brakes and can't be steered, so you draw its track first.
Each fork flips after use, which lets a small layout send it a different way on every lap. Get it
through every village and into the shed, and it sends you postcards on the way.

    stet run --watch    # serves the page, and prints its address
    stet test           # the page tests need Chromium
    stet prove

It's written in Stet, whose pages are experimental. It has only been tried in Chromium.

## Open questions for the owner

1. **Should there be a tightest curve, as well as a sharpest joint?** The 30° is for each joint, and a rail
   has no least length. So a plan that's edited by hand can turn a square corner in under 2 m. The pen has
   turned at most 60° in 12 m. A limit on the turn over a distance would refuse such a corner.
2. **Should crowding count along a rail?** It counts at joints, so a plan that's edited by hand can lay one
   line exactly on another, by staggering long rails. Each still counts as track, and pays for its bridges.
3. **Should Clear ask first, or Undo last longer?** Undo is forgotten on a reload or a change of map, and
   track that was cleared is then gone.
4. **Should a damaged save be reported?** If any of it can't be read, every map starts empty, without its
   stamps and without a message. The browser keeps the old text under `caboose.album.unread`.
5. **Should a very short, steep stroke be refused?** One of about 30 m or less can be eased into a gentle
   stub, which spends a fork. A longer one is refused as too sharp.

## How to play

- **Drag on the map** to draw track. Start or finish on other track, at a slant, to join it. Back up
  along a stroke to shorten it. With a keyboard, the arrows move the pen and Enter lowers and lifts it.
- **Click a fork**, or its arrow, to choose which way it points at the start, and then **release the
  caboose**.
- There are seven maps. Each has a stamp for a full tour, one for a short tour, and one for sending a
  given strip of postcards. The browser keeps your track and your stamps.

## The rules

These are **proved** of the track, for any lines and any saved plan:

- The track that the caboose rides is just the layout's lines, with no rail missing and none added.
- No way through any joint turns by more than 30°.
- A line is laid just when it keeps every rule: it bends and joins gently, at joints that have room, and
  keeps to the limits on ground, crowding, length and allowance. It's laid as it was given, and one
  that's refused changes nothing.
- No part of a player's line is in an obstacle. Each of its rails that's over water or crosses track is
  on a bridge, no other is, and each unbroken stretch takes one. Finding the water, and the track that's
  near enough to a fork to cross for free, is only tested.
- A layout never has more forks or bridges than its map allows, a rail or a bridge that's too long, or
  a fork on a bridge.
- Whether one rail needs a bridge over another doesn't depend on which way either was drawn.
- Drawing a line, erasing one or setting a fork never takes any other line out of the plan. Each of the
  plan's lines is either laid, or listed as one that couldn't be.

These are **proved** of a trip:

- It starts on the yard's stub, with each fork as the player set it.
- A switch flips once each time the caboose leaves by one of its branches, and at no other time. The
  caboose takes the branch that the switch was set to, and never leaves the rails.
- Working out a trip always ends. It's said to end in the shed just if the caboose would ever reach this
  map's shed.
- It's called endless only when position, direction and every switch setting repeat, and at the first
  such repeat.
- The state that's played back after any number of rails is the one that rolling them would give, past
  the first repeat too.
- The postcards are in visiting order, and each is from a real visit. Every visit up to the trip's end
  sends one, unless that village sent the one before. That takes villages too far apart for one rail to
  reach two, which is only tested.
- The villages that are listed as missed are just those that the caboose would never visit.
- Grand tour goes to just those trips that visit every village and end in the shed. Of those, Thrifty
  goes to just the ones whose track measures no more than par, and Special delivery to just the ones
  whose postcards are the wish. Measuring the track is only tested.
- No postcard, ending or stamp is given out before its step, and adding stamps never drops an old one.
- No handler saves a change of plan without calling the caboose back first. That the call stops the
  trip is only tested.

The proofs are about calls that return. A map whose own track broke a rule would panic as it was built,
and the tests build all seven.

These are **only tested**:

- How a stroke is smoothed and snapped, and that a saved plan builds just what the pen previewed.
- Which fork a click sets, and which line the eraser takes.
- What the claims take as given: where each map's water, obstacles, yard and shed are, a bridge's length
  and where its feet are, and the figures in the limits, such as a village's reach.
- Which reason a refusal gives, and where it points.
- That all three stamps can be earned on every map, and that the arrow keys can make a tour of each.
- All that the page shows and saves: that it draws the layout's lines, counts the rails as it plays a
  trip, and follows another tab's change. Nothing checks how it sounds.

## Where the brief was silent

- The brief says both that a switch flips when it's "crossed", and that it flips when the caboose
  leaves by a branch. The page follows the second, so coming in from a branch flips nothing.
- Every loose end has a buffer that bounces the caboose back, so the shed and an endless loop are the
  only endings. An endless trip sends no more postcards after its first repeat.
- A stroke that meets track at up to about 55° is eased into a curve that keeps the 30° rule. A steeper
  one isn't eased, and so is refused, unless it's very short. A hairpin is refused too, or lays nothing.
- One bridge is an unbroken stretch over water or track, of up to 13 rails, which is about 150 m, and
  never over 170 m. There are no joins on a bridge, and no level crossings, except between rails that
  each have an end within four rails of one fork.
- The pen's rails are about 12 m long, and none may be over 70 m. Water, obstacles, crossings and visits
  count along the whole of a rail. Crowding counts at its joints.
- A line that breaks a rule after another is erased, or that was saved under older rules, is kept and
  shown dashed, with a message. It isn't track until erasing some other line lets it be laid.
- The track can't be changed during a trip. A change after it calls the caboose back. So does another
  tab's change to the open map's track or forks, which also clears Undo.

## The code

In site/src, rules/ has no vars or views, and holds every claim but the one in app.stet. Start with
track.stet, caboose.stet, trip.stet and outing.stet. The longer proofs are in rules/proofs/. state/ has
the plan, the pen and the ride, map/ draws the map, and panels/ draws the rest.

The page uses Stet's look, icons, tabs, dialog, shortcuts and undo. It leaves out extra/zoomable, since a
drag has to draw and not pan; toasts, since a refusal belongs beside the place that caused it; and
tooltips, since each tool has its name on it.
