# The Caboose Takes a Tour

This is a puzzle in a web page. A caboose waits in its yard. It has no brakes and can't be steered, so
you draw its track before you release it. Each fork flips after use, which lets a small layout send it a
different way on every lap. You win with a **grand tour**, which visits every village and then ends in
the shed, and the caboose sends you postcards on the way. There are seven maps, and you can make your
own and share them by a link.

## Win the first map

The page is written in Stet, whose pages are experimental, and it has only been tried in Chromium. Run
this, and open the address that it prints:

    stet run --watch

1. The page opens on Once Around, whose ring of track goes nowhere. A dotted hint shows the branch that
   it needs.
2. Press where the hint leaves the ring, at its lower right. Drag along the hint, through Pippin and
   Merry End, and let go at the red buffer above the shed.
3. Click **Release the caboose**. It goes once round the ring, which flips your new fork, and then takes
   the branch.

You get postcards from Millbrook, St Agnes, Pippin and Merry End. The page says "A grand tour!", and
gives you the Grand tour stamp. The map's other two stamps take other routes.

## What is proved, and what is only tested

    stet prove           # checks the proofs
    stet test --scripts  # runs the tests, which need Chromium and Python

The proofs hold for any track and any save, but only for what one tab holds, and for calls that return.
A **line** is the track from one stroke of the pen, and is made of short straight rails that meet at
joints.

**These things are proved of the track.**

- A line is laid just when it keeps [the rules of track](#track). It's laid as it was given, and one
  that's refused changes nothing. The caboose's track is exactly the lines that were laid.
- Bridges are just where those rules put them, whichever way a rail was drawn. Finding the water, and
  the track that's near enough to a fork to cross for free, is only tested.
- Drawing a line, erasing one or setting a fork never loses another line, which is either laid or listed
  as one that couldn't be. What they do to the forks' settings isn't proved.

**These things are proved of a trip.**

- The caboose starts in the yard with the forks as you set them, never leaves the rails, and follows and
  flips the forks by [the rules of a trip](#a-trip).
- Working out a trip always ends, with the right ending and the right list of missed villages. However
  long it's played back, the caboose and the forks are where rolling on would put them.
- The postcards are just those that the rules call for, in order. This assumes that no rail can reach
  two villages, which is only tested.
- Each stamp goes to just the trips that earn it. Measuring the track is only tested.
- No postcard, ending or stamp is given out before the caboose gets there.
- Merging a trip's stamps with a map's old ones drops none. It isn't proved that they're saved by that
  merge, nor, among the seven maps, that the other maps' stamps are left alone.
- The page never saves a change to the track without calling the caboose back first. That the call stops
  the trip is only tested.

**These things are proved of Undo.**

- What Clear took is kept for a reload until the next change. Undo gives it back exactly, and Redo then
  leaves the map as Clear did.
- An edit to a draft's ground leaves its lines and forks as they were, and can be undone and redone
  exactly. Changing the track leaves the ground alone.
- Saving one map's track changes no other map and no stamp, and adding stamps changes no track.

**These things are proved of your own maps.**

- An edit is refused just when it would break [a draft's limits](#drafts), and no village's middle is
  ever in water or under a crag. Measuring whether a whole green or stub is on the map, clear of a
  circle or inside one is only tested.
- Every finished map passes [the check](#finished-maps), since that's run whenever one is made, opened
  from a link or read from a save. The check refuses no map that keeps its rules, and never lays a tour
  that has too many rails.
- A finished or tightened map has the title, ground and allowance of the map that it came from, and its
  tour is the lines that were laid.
- A tour can make a tightened map just when it's shorter and the new map passes the check. That map has
  the tour's fork settings and the same Special delivery, and its Thrifty allows less.
- The code in a link opens exactly the map that was shared, and is never refused as damaged or unsound.
- Adding a map is refused just when [the rules of My maps](#my-maps) say so, and a new one has no track
  or stamps. Adding, deleting or saving one changes no other, and saving track or stamps never edits a
  finished map.
- The page never deletes a map unless a question was answered yes.

**Everything else is only tested.** That includes the following.

- The tests try the pen, from smoothing, snapping and tracing to which fork a click sets and which
  reason a refusal gives. With that pen they earn every stamp of the seven maps, and tour each by the
  arrow keys.
- They check what the proofs take as given, such as where things are on each map, a bridge's length and
  a village's reach. A map whose own track broke a rule would panic, so they build all seven, and random
  drafts.
- They compare long runs of Undo and Redo with a model, over two maps, two tabs and reloads.
- They check what each edit does, when Finish and Tighten are offered, and that a good tour then passes
  the check.
- They check that a damaged link is noticed, and that 2,000 m of drawn tour makes a code of under 1,900
  characters. A script in test/ opens links at the same moment in a real Chromium.
- They read back what the page shows and saves, what damage costs, and how one tab follows another.
  Touch is tried only in Chromium's emulation, and nothing checks how the page sounds.

## The rules

### Drawing

- Drag on the map to draw a line, and back up along the stroke to shorten it. With a keyboard, the
  arrows move the pen, and Enter lowers and lifts it. The pen's rails are about 12 m long. Erase takes
  up one of your lines.
- Start or finish on other track to join it. A stroke that meets track at up to about 55° is eased into
  a curve. A steeper one is refused unless it's very short, and a hairpin is refused or lays nothing.
- A press that moves less than about 18 m is a click, unless it traces a finished map's hint. Click a
  fork, or its arrow, to choose which way it points at the start.
- A stroke **follows** a line while it keeps within 8 m of it, which is as far as the ballast goes. One
  that follows track all the way, or would once it's snapped, lays nothing and adds no Undo step, and
  the page says why. A gap between two buffers doesn't count as track.
- Hint, or the H key, shows or hides a way to make a grand tour, until another map is opened. The first
  map's shows unasked until that map is won.
- The hints of the seven maps are only guides. On a finished map, a stroke that follows all of a hint's
  line, and otherwise only track, lays that very line. It can go from either end, and the hint needn't
  be showing.
- Such a stroke is smoothed as usual if the hint's line would be refused, or would end loose beside a
  line of your own. So a branch is only sure to be laid if the line that it leaves was traced too. A
  hint's line that's hidden under track, as an older map's may be, isn't laid, though saved track keeps
  such lines.

### Track

- No way through a joint turns by more than 30°, no joint has more than three rails, and no rail is over
  70 m.
- A line can't enter a crag, the yard or the shed, start or end in water, or run for long on top of
  other track. Water, obstacles, crossings and visits count along the whole of a rail.
- Each map has an **allowance** of forks and bridges, and a line that would go over it is refused.
- Each unbroken stretch over water or track takes one bridge, of at most 13 rails and 170 m. Track can't
  be joined on a bridge. Two rails cross without one only if each has an end within four rails of the
  same fork.
- A line that no longer keeps these rules, after an erasure or an edit or because it was saved under
  older ones, is kept and shown dashed, with a message. It isn't track until it fits again.

### A trip

- The caboose takes the branch that a fork points to. The fork flips once each time the caboose leaves
  by a branch, and coming in from a branch flips nothing.
- Every loose end has a buffer that bounces the caboose back. So a trip ends in the shed, or is called
  endless the first time that the caboose's position and direction and every fork's setting repeat.
- Each visit up to the trip's end sends a postcard, unless that village sent the one before.
- There are three stamps. **Grand tour** goes to any grand tour, **Thrifty** to one with no more track
  than the map allows for it, and **Special delivery** to one that sends just the postcards that the map
  asks for.
- The track can't be changed during a trip. A change after it calls the caboose back, and so does
  another tab's change to the open map's track, forks or ground.

### Undo and Redo

- Each map has its own Undo and Redo, which go back 100 steps and last as long as the page is open.
  Drawing, erasing, setting a fork, an edit to a draft and Clear are each one change.
- Clear takes just the lines and the fork settings, and doesn't ask first. If a map's last change was
  Clear, or a Redo of one, Undo brings them back even after a reload. Any later change ends that, and so
  does an Undo.
- Another tab's change to a map's track, forks or ground drops this tab's Undo and Redo for that map
  alone. If that change was Clear, Undo here brings the track back.

### My maps

- **My maps** holds up to 20 drafts and finished maps, and refuses another. Each finished map is listed
  with the meters that its Thrifty allows. Maps that share a title, even with one of the seven, share
  nothing else.
- New map, Finish, Tighten and a link each add a map, with no track or stamps, and open it. If the very
  same finished map is there already, they just open it, even when My maps is full. It's the same if it
  has the same title, ground, allowance and tour, in whatever order its pieces were added.
- Deleting a map asks first. If the open map is deleted, here or in another tab, the first map opens.

### Drafts

- **New map** starts a draft on bare grass. You can draw and release on it, but it has no stamps or
  hint.
- **Edit the map** makes a drag move a piece, or resize it by the knob on its rim. On the map, Space
  picks the next piece, the arrows move it, + and − resize it, Enter puts it down and Delete removes it.
  Its place can also be typed below the map. The edit is made when the piece is put down.
- A press on the map, by mouse or by touch, first ends the typing in any field.
- A place is water if it's in any lake and no island, and a circle's rim counts as in it.

An edit that breaks one of these limits is refused with its reason, and changes nothing.

- A draft has a yard and a shed, which turn by quarter turns, and one to six villages, each with its own
  name.
- It has up to 20 round lakes, islands and crags, of radius 30 to 300 m, whose middles are on the map.
  Places and radii snap to 10 m.
- It allows 0 to 5 forks and 0 to 7 bridges.
- Its title has 1 to 30 characters, counted as Unicode code points, without any spaces at its ends.
- Villages, the yard and the shed stay at least 160 m apart. Each stays on the map, clear of crags, and
  either clear of lakes or inside one island. That goes for all of a village's green, which reaches
  42 m, and for the 60 m stub of the yard or the shed, and the 28 m round it that track can't enter.

### Finished maps

- **Finish** makes a finished map, which can't be edited, from a draft and a grand tour of it with at
  most 20 postcards. The draft stays.
- **Tighten** makes a new finished map from an old one and a grand tour of it with fewer whole meters
  than the map's own. The old map stays as it was.
- Each is offered while the ground, the track and the forks are as they were for the latest such tour,
  in whatever order pieces were added or forks were set. The offer outlasts a reload, and Undo can bring
  it back.
- The tour, without its dashed lines, becomes the new map's own. Thrifty allows its meters plus 20, and
  Hint shows its lines and how each fork starts. Special delivery asks for its postcards, except that a
  tightened map keeps the old map's.
- **The check** on a finished map is that it keeps a draft's limits, and that its tour sets its goals in
  that way, is wholly laid and earns all three stamps. The tour has at most 20 postcards and 1,000
  rails, which is about 12 km with the pen.
- If the new map would fail the check, Finish or Tighten says why and changes nothing. So after a
  shorter tour that misses Special delivery, Tighten is offered and then refuses.

### Links

- **Share** shows a link that holds the whole of a finished map. A link is refused with a notice if it's
  damaged, or if its map fails the check.
- The page takes whatever follows the # in its address as a link, and then removes it, so a reload
  doesn't open it again.
- Links that are opened at the same moment are all kept, and each tab shows its own. If another tab's
  save overwrites a link's map, the link's tab puts it back. It tells that from a deletion by a receipt
  under `caboose.receipt/`, which only deleting the map removes.
- If there's no room to put the map back, or the browser can't save a link's map, a notice offers Try
  again until it's dismissed. A link that finds My maps full from the start gets the usual notice, which
  fades.

### Saves and damage

- The browser keeps your track and stamps in two saves, so damage to one costs the other nothing.
  `caboose.album` has the seven maps, and `caboose.shelf` has My maps.
- A point that's off the map is damage, and so is a part that's null, there twice, or missing beside a
  name that the page doesn't know. A line that can be read but breaks a rule isn't.
- Damage costs only the part that it's in. A map whose track or fork settings can't be read starts bare,
  and keeps its stamps. A bad stamp is dropped alone, and bad cleared track costs only that Undo. A save
  that can't be read at all starts empty.
- A draft whose ground can't be read, or breaks a limit, starts on bare grass, and keeps its track and
  any title that can be read. A finished map that can't be read or fails the check is dropped, and so is
  any map past the twentieth.
- A notice names the maps that lost something, or says that nothing could be read, even if the damage
  arrives while the page is open. It stays until it's dismissed, and comes back at each visit until that
  save is written afresh. The damaged text is first copied to the save's key plus `.unread`, if the
  browser has room.

## Limits

These four bugs are known, and aren't mended yet.

- With the yard or the shed moved back 10 m from a line, a stroke can't close the gap.
- Erasing one line resets the fork of another that's dashed.
- A title that's too long is dropped with no reason, if its field is left by a click on some buttons.
- A misspelled "thrown" in a saved finished map changes its hint and its link, with no notice.

The page has these limits too.

- Two tabs that save at the same moment can lose one of the changes. Only a link's map is put back, and
  only while its tab is open.
- Curves are limited, and running on top of track is counted, only at joints. So a save or a link that's
  edited by hand can turn a square corner in under 2 m, lay one line on another, or have lines too short
  to trace. Such a map has a layout that earns all three stamps, but you may not be able to draw it.
- A steep stroke of about 30 m or less may be eased into a stub, which spends a fork.
- Every finished map is checked at each visit. With 20 handmade maps, each of 1,000 one-rail lines, the
  page takes about four seconds to open.
- Damage that still reads as a sound save can't be noticed, such as one number in place of another.
  Track that's saved under a title that none of the seven has is kept, but isn't shown.

## The code

The code is in site/src. rules/ has no vars or views, and holds every claim but the two in app.stet.
state/ has what the page knows, map/ draws the map, and panels/ draws the rest. Start with track.stet,
caboose.stet and trip.stet in rules/, whose longer proofs are in rules/proofs/. Each file begins by
saying what it's for.

A finished map is checked against the track's rules as it's read. So a stricter rule could cost people
their maps and links, and saved/ has a copy of those rules for `stet check` to compare.

The page uses Stet's look, icons, tabs, dialog, shortcuts, toasts and undo. It leaves out
extra/zoomable, since a drag has to draw and not pan, and tooltips, since each tool has its name on it.
It leaves out extra/data_table too, since My maps is a short list of pictures with nothing to sort. A
refused line or edit isn't a toast, since it belongs beside the place that caused it.
