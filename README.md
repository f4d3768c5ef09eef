# The Caboose Takes a Tour

A puzzle in a web page. The caboose has no brakes and can't be steered, so you draw its track first.
Each fork flips after use, which lets a small layout send it a different way on every lap. Get it
through every village and into the shed, and it sends you postcards on the way.

    stet run --watch    # serves the page, and prints its address
    stet test           # the page tests need Chromium
    stet test --scripts # also runs test/, which needs Python
    stet prove

It's written in Stet, whose pages are experimental. It has only been tried in Chromium.

## How to play

- **Drag on the map** to draw track. Start or finish on other track, at a slant, to join it. Back up
  along a stroke to shorten it. With a keyboard, the arrows move the pen and Enter lowers and lifts it.
- **A stroke follows a line while it keeps within 8 m of it**, which is as far as the ballast goes. One that
  follows track all the way lays nothing, spends nothing and adds no Undo step, and the page says why.
  Nor is a line laid if snapping to track would leave all of it that close. A gap between two buffers
  isn't track, so this doesn't stop a stroke from closing one. A press that moves less than about 18 m is a click, unless
  it traces a line of a finished map's hint.
- **Click a fork**, or its arrow, to choose which way it points at the start, and then **release the
  caboose**.
- There are seven maps. Each has a stamp for a full tour, one for a short tour, and one for sending a
  given strip of postcards. The browser keeps your track and your stamps.

## My maps

- **My maps** holds up to 20 drafts and finished maps, and refuses another. Deleting one asks first.
  Maps that share a title, even with one of the seven, share nothing else. Each finished map is listed
  with the meters that its Thrifty allows.
- **New map** starts a draft on bare grass. You draw and release on it as on any map, but it has no
  stamps or hint.
- **Edit the map** makes a drag move a piece, or resize it by the knob on its rim. On the map, Space picks
  the next piece, the arrows move it, + and − resize it, Enter puts it down and Delete removes it. Its
  place can also be typed below the map. Any of these is one edit, made when the piece is put down.
  A press on the map, by mouse or by touch, first ends the typing in any field.
- A draft has a yard and a shed, which turn by quarter turns, and one to six villages, each name at most
  once. It has up to 20 round lakes, islands and crags, of radius 30 to 300 m, whose middles are on the
  map. It allows 0 to 5 forks and 0 to 7 bridges. Its title has 1 to 30 characters, counted as Unicode
  code points, without any spaces at its ends. Places and radii snap to 10 m.
- A place is water if it's in any lake and no island. A circle's rim counts as in it.
- Villages, the yard and the shed stay at least 160 m apart. Each stays on the map, clear of crags, and
  either clear of lakes or inside one island. That goes for all of a village's green, which reaches 42 m,
  and for the 60 m stub of the yard or the shed, and the 28 m round it that track can't enter.
- An edit that breaks a limit is refused with its reason, and changes nothing. Any other is a change to
  that map, as drawing is. It never removes a line: one that no longer fits is dashed until it does.
  Clear takes only the track and the fork settings.
- **Finish** is offered while the draft and its track are just as they were for its latest grand tour of
  at most 20 postcards. That outlasts a reload, and an Undo can bring it back. It adds a finished map,
  which can't be edited, and opens it. The draft stays. The order in which forks were set or pieces were
  added makes no difference to this offer, or to Tighten's.
- The tour, without its dashed lines, sets the finished map's goals. Thrifty allows its meters plus 20,
  Special delivery asks for its postcards, and Hint shows its lines and how each fork starts.
- **Tracing a line of that hint** lays that very line, from either end, whether or not the hint is showing.
  The stroke has to follow all of it, within the 8 m above, and otherwise only track. Any other stroke is
  smoothed as usual. So is one whose hinted line would be refused, or end loose beside a line of your own.
  So a branch is only sure to be laid if the line that it leaves was traced too. A hint's line
  that's hidden under track, as an older map's may be, isn't laid.
- **Tighten** is offered on a finished map while its track and forks are just as they were for its latest
  grand tour with fewer whole meters than the map's own tour. That too outlasts a reload, and an Undo can
  bring it back. It adds a finished map and opens it, with no track or stamps. The first map stays as it was.
- A tightened map has the same title, ground, allowance and Special delivery. Its tour is yours, without
  its dashed lines, and sets Thrifty and Hint as above. Tighten says why, and changes nothing, if there's
  no room for the map, or if your tour didn't earn Special delivery. It's offered even then.
- A finished map's tour has at most 1,000 rails, over all its lines, which is about 12 km with the pen.
  Finish and Tighten refuse a longer one, and say why. A link with more is refused, and a saved map with
  more is dropped as damaged.
- **Share** shows a link that holds the whole of a finished map. Opening one adds the map and opens it,
  with no track or stamps. A link is refused with a notice if it's damaged, breaks a limit, has a line
  that can't be laid, or has a tour that doesn't earn all three stamps.
- If the very same map is there already, a link, Finish or Tighten just opens it, even when My maps is
  full. That takes the same title, ground, allowance and tour, though its pieces may have been added in
  another order.
- The page takes whatever follows the # in its address as a link, and then removes it, so a reload doesn't
  open it again.
- Links that are opened at the same moment are all kept, and each tab shows its own. If another tab's save
  overwrites a link's map, the link's tab adds it again. It can tell that from a deletion by a receipt under
  `caboose.receipt/`, which only deleting the map removes.
- If there's then no room for the map, or if the browser can't save a link's map, a notice says so and offers
  Try again, until it's dismissed. A link that finds My maps full from the start gets the usual notice,
  which fades.
- If the open map is deleted, here or in another tab, the first map opens.

## Undo and Redo

- Each map has its own, which last as long as the page is open. Clear doesn't ask first.
- If a map's last change was Clear, or a Redo of one, Undo works after a reload too. It brings back the
  lines in their order, dashed ones too, and how each fork was set. Any later change to that map's track
  or forks ends this, and an Undo counts as one.
- Another tab's change to a map's track or forks drops this tab's Undo and Redo for that map alone. If
  that change was Clear, Undo here brings the track back.
- An edit to a draft counts as a change to its track, in all of these.

## A damaged save

- A map whose track or fork settings can't be read starts bare, and keeps its stamps. A stamp that can't
  be read is dropped alone, and cleared track that can't be read costs only that Undo.
- If the save can't be read at all, as when it's cut short or isn't JSON, the seven maps start empty.
- A notice names the maps that lost something, or says that nothing could be read. It stays until it's
  dismissed, and comes back at each visit until the page has saved afresh. Before that save, the damaged
  text is copied to `caboose.album.unread`, if the browser has room.
- Damage that arrives while the page is open is treated alike.
- A line that can be read but breaks a rule isn't damage. A point that's off the map is, and so is a part
  that's null, there twice, or missing beside a name that the page doesn't know.
- My maps are saved apart from the seven, under the same rules, so damage to one save costs the other
  nothing. Their damaged text goes to `caboose.shelf.unread`.
- A draft whose ground can't be read, or breaks a limit, starts on bare grass, and keeps its track and any
  title that can be read. A finished map that a link couldn't open is dropped, and so is any map past
  the twentieth.

## Limits

- Undo goes back 100 steps on each map. No step outlasts a reload but a map's last Clear, as above.
- There's no tightest curve beyond the 30° at each joint. So a plan that's edited by hand can turn a
  square corner in under 2 m. A handmade link may hold such curves, or lines too short to trace. Its
  map has a layout that earns all three stamps, but you may not be able to draw it.
- Crowding counts at joints. So a plan that's edited by hand can lay one line on another.
- A very short, steep stroke, of about 30 m or less, may be eased into a stub, which spends a fork. That
  stub reaches beyond the ballast, and keeps the 30° rule.
- Every finished map's tour is checked at each visit. With 20 handmade maps, each of 1,000 one-rail lines,
  the page takes about four seconds to open.
- Damage that still reads as a sound save can't be noticed, such as one number in place of another. Nor
  can a changed title: what's saved under a title that no map has is kept, but isn't shown.

These four bugs are known, and aren't mended yet:

- With the yard or the shed moved back 10 m from a line, a stroke can't close the gap.
- Erasing one line resets the fork of another that's dashed.
- A title that's too long is dropped with no reason, if its field is left by a click on some buttons.
- A misspelled "thrown" in a saved finished map changes its hint and its link, with no notice.

## The rules

A map's **plan** is the lines that you've drawn on it, dashed ones too, and how you've set each fork to
start. The proofs are about what one tab holds. They don't cover the browser's storage, where two tabs
that save at the same moment can lose one of the changes. Only a link's map is put back, and only while
its tab is open.

These are **proved** of the track, for any lines and any saved plan:

- The caboose's track is exactly the lines that were laid, with no rail missing and none added.
- No way through any joint turns by more than 30°.
- A line is laid just when it keeps every rule: it bends and joins gently, at joints that have room, and
  keeps to the limits on ground, crowding, length and allowance. It's laid as it was given, and one
  that's refused changes nothing.
- No part of a player's line is in an obstacle. Each of its rails that's over water or crosses track is
  on a bridge, no other is, and each unbroken stretch takes one. Finding the water, and the track that's
  near enough to a fork to cross for free, is only tested.
- A layout never has more forks or bridges than its map allows, a rail or a bridge that's too long, or
  a fork on a bridge.
- Whether one rail needs a bridge over another doesn't depend on which way either was drawn.
- Drawing a line, erasing one or setting a fork never takes any other line out of the plan. Each of the
  plan's lines is either laid, or listed as one that couldn't be. What those changes do to the forks'
  settings isn't proved, and erasing can reset the fork of a dashed line.

These are **proved** of a trip:

- It starts on the yard's stub, with each fork as the plan has it.
- A switch flips once each time the caboose leaves by one of its branches, and at no other time. The
  caboose takes the branch that the switch was set to, and never leaves the rails.
- Working out a trip always ends. It's said to end in the shed just if the caboose would ever reach this
  map's shed.
- It's called endless only when position, direction and every switch setting repeat, and at the first
  such repeat.
- However long a trip is played back, the caboose and the switches are where rolling on would put them,
  past the first repeat too.
- The postcards are in visiting order, and each is from a real visit. Every visit up to the trip's end
  sends one, unless that village sent the one before. This assumes that no rail can reach two villages,
  which is only tested.
- The villages that are listed as missed are just those that the caboose would never visit.
- Grand tour goes to just those trips that visit every village and end in the shed. Of those, Thrifty
  goes to just the ones with no more track than it allows, and Special delivery to just the ones that
  send the postcards it asks for. Measuring the track is only tested.
- No postcard, ending or stamp is given out before the caboose gets there.
- Merging a trip's stamps with a map's old ones drops none. That a map's stamps are saved by that merge
  isn't proved, nor, among the seven, that the other maps' stamps are left alone.
- The page never saves a change of plan without calling the caboose back first. That the call stops the
  trip is only tested.

These are **proved** of Undo:

- An Undo of a Clear gives back exactly the plan that Clear took, even from just what's kept for a
  reload. Redo then leaves the map as Clear did.
- What Clear took is kept for a reload. Any other edit drops it, and so does an Undo.
- Saving one map's plan, as Undo and Redo do, changes no other map and no stamp. Adding stamps changes
  no map's plan or cleared track.

These are **proved** of My maps:

- An edit is refused just when it would break a limit. No village's middle is ever in water or under a
  crag. Measuring whether a whole green or stub is on the map, clear of a circle or inside one is only
  tested.
- An edit to a draft's ground leaves its lines and fork settings as they were. Undo gives back exactly
  the ground and plan from before it, and Redo those from after. Drawing, erasing, setting a fork and
  Clear leave the ground alone.
- Every finished map keeps the limits, and has a tour that's wholly laid and earns all three stamps, with
  at most 1,000 rails, at most 20 postcards and 20 m to spare. That's because the tour is checked whenever
  a map is finished, tightened, opened from a link or read from a save. The check refuses no map that
  keeps these rules, and never lays a tour that has too many rails.
- A finished map has its draft's title, pieces and allowance, and its tour is the lines that were laid.
- A tightened map's Thrifty allows less than that of the map it came from. It has that map's title, pieces,
  allowance and Special delivery. Its tour is the lines that were laid, with their forks' settings, and its
  Thrifty allows their meters plus 20. A tour can make one just when it's shorter than the map's own and
  the new map passes the check above.
- The code in a link opens exactly the map that was shared, and is never refused as damaged or unsound.
- Adding a map, such as a tightened one, changes nothing about any other. It's refused just when there are
  20 and it isn't a finished map that's among them. A new one has no track or stamps, and one that's there
  already is left as it was. That Tighten does nothing but add its map and open it is only tested.
- Deleting one of My maps, or saving its work or stamps, changes no other. Saving its work or stamps
  never edits a finished map.
- The page never deletes a map unless a question was answered yes.

The proofs are about calls that return. A map whose own track broke a rule would panic as it was built.
The tests build all seven, and drafts that are edited at random.

These are **only tested**:

- How a stroke is smoothed and snapped, and that a saved plan builds just what the pen previewed.
- That a stroke along track changes nothing, and that tracing a tour that the pen drew lays it.
- Which fork a click sets, and which line the eraser takes.
- What the claims take as given: where each map's villages, water, obstacles, yard and shed are, a
  bridge's length and where its feet are, and the figures in the limits, such as a village's reach.
- Which reason a refusal gives, and where it points.
- That all three stamps can be earned on every map, and that the arrow keys can make a tour of each.
- Longer runs of Undo and Redo, and that each goes to the right map. A model checks those over two maps,
  two tabs and reloads, and with a draft's edits.
- What each edit does to a draft, when Finish is offered, and that a grand tour within the limits then
  passes the check.
- When Tighten is offered, and that a shorter tour passes the check if it earned all three stamps and has
  at most 1,000 rails.
- That a damaged link is noticed, that a code gets into the address and back, and that 2,000 m of tour
  drawn with the pen takes under 1,900 characters, besides the site's address.
- That links which are opened at once are all kept, and that a deleted map stays deleted. A script in test/
  opens them in a real Chromium.
- That a touch on the map does what the mouse does, in Chromium's emulation and not on a real phone.
- That nothing done to My maps touches the seven.
- Writing a save and reading it back, what damage costs, and the notice.
- All that the page shows and saves: that it draws the layout's lines, counts the rails as it plays a
  trip, and follows another tab's change. Nothing checks how it sounds.

## Where the brief was silent

- The brief says both that a switch flips when it's "crossed", and that it flips when the caboose
  leaves by a branch. The page follows the second, so coming in from a branch flips nothing.
- Every loose end has a buffer that bounces the caboose back, so the shed and an endless loop are the
  only endings. An endless trip sends no more postcards after its first repeat.
- A stroke that meets track at up to about 55° is eased into a curve that keeps the 30° rule. A steeper
  one isn't eased, and so is refused, unless it's very short. A hairpin is refused too, or lays nothing.
- One bridge is an unbroken stretch over water or track, of up to 13 rails, which is about 150 m, and
  never over 170 m. There are no joins on a bridge, and no level crossings, except between rails that
  each have an end within four rails of one fork.
- The pen's rails are about 12 m long, and none may be over 70 m. Water, obstacles, crossings and visits
  count along the whole of a rail. Crowding counts at its joints.
- A line that breaks a rule after another is erased, or that was saved under older rules, is kept and
  shown dashed, with a message. It isn't track until erasing some other line lets it be laid.
- The track can't be changed during a trip. A change after it calls the caboose back. So does another
  tab's change to the open map's track or forks.

## The code

In site/src, rules/ has no vars or views, and holds every claim but the two in app.stet. Start with
track.stet, caboose.stet, trip.stet and outing.stet. Undo is in journal.stet, and what's saved is in
album.stet, shelf.stet and salvage.stet. A draft is in design.stet, a finished map in puzzle.stet, and its
link in link.stet. What comes of a stroke is in stroke.stet. The longer proofs are in rules/proofs/. state/
has the plan, the pen, the editor and the ride, map/ draws the map, and panels/ draws the rest.

A finished map is checked against the track's rules as it's read. So a stricter rule could cost people
their maps and links, and saved/ has a copy of those rules for `stet check` to compare.

The page uses Stet's look, icons, tabs, dialog, shortcuts, toasts and undo. It leaves out extra/zoomable,
since a drag has to draw and not pan, and tooltips, since each tool has its name on it. It leaves out
extra/data_table too, since My maps is a short list of pictures with nothing to sort. A refused line or
edit isn't a toast, since it belongs beside the place that caused it.
