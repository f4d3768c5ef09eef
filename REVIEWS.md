# Reviews

Still open are the first review's bug 3, and the second's bugs 3 and 5. The stroke in the second's bug 4 is now
refused, and still doesn't close its gap. The other bugs are mended.

## 2027-01-08, of f6a56a2

I tried the built page in Chromium, by mouse, keys and touch. Places are in the map's meters, and each
input starts with nothing saved. "The straight line" is drawn from 120,300 to 840,300.

These were sound:

- 200 trips on random drawn layouts, 62 of them endless, against a separate model of the forks, the 30°
  rule, postcards, meters and when Finish is offered. The 33 that could be finished opened from their
  links with the same hint and Special delivery.
- Links of 1,000, 1,001 and 7,000 rails, links cut short, and a drawn tour of 11,760 m.
- Titles with 30 emoji, markup, a NUL or half a surrogate pair, through a reload and a link.
- Twelve kinds of damage to the save of My maps, full or blocked storage, a 21st map, and going Back to a
  page after another tab has drawn.

### Bugs, worst first

**1. Of two links that are opened at once, one map is lost without a word.**

- Input: finish the straight line under the titles A and B, and share each. In another browser, load the
  two links in two tabs at the same moment, as "Open all" on a folder of bookmarks would.
- Right: My maps holds both, or a notice says that one wasn't added. README.md says that opening a link
  adds its map, and that adding one changes nothing about any other.
- Seen: My maps holds just one, also after a reload. The other's tab shows Once Around, with no notice, and
  its link is gone from the address. That happened 10 times in 10. With the tabs 20 ms apart it was 4 in 10,
  and at 50 ms never. With 15 finished maps of 10 km already saved, it was 10 in 10 at 100 ms apart, and
  never at 300 ms.

**2. A stroke that only goes along existing track spends forks on track that can't be seen.**

- Input: on map 1, drag from the caboose at 60,500 along its track to 120,500. Then trace the hint.
- Right: the first drag lays nothing, or is refused as running on top of other track. It never leaves the
  track, and isn't the short, steep stroke of README.md's limits.
- Seen: it lays 12 m within 2 m of the yard's stub, and spends the map's last fork. The hint is then refused
  with "You have no forks left."
- Likewise, on a new map draw the straight line twice. The second lays 36 m on top of the first, and spends
  both forks. So do 200,300 to 500,300 and 300,300 to 360,300, with 24 m. On the map that's finished from
  one straight line, drawing it twice makes 756 m, and the trip misses Thrifty.

**3. Erasing one line resets the fork of another that's dashed at the time.**

- Input: in a new map, move Millbrook to 480,150. Draw the straight line, a branch through 250,300, 330,260,
  410,200 and 480,150, and a spare line from 700,100 to 800,100. Click the fork, and the trip is a grand
  tour. Add a crag of radius 30 at 370,230, which dashes the branch. Erase the spare line. Remove the crag.
- Right: the branch is laid again with its fork as it was set, as it is if the spare line isn't erased.
  Nothing was done to that fork or its lines.
- Seen: the fork points straight on, with no notice, and the trip misses Millbrook.

**4. Finish and Tighten are withdrawn though the track and forks are as they were.**

- Input: on a new map, draw the straight line, spurs from 300,300 to 360,345 and from 600,300 to 660,345,
  and a spare line from 300,100 to 400,100. Click the left fork and then the right, and tour. Go back to
  the yard, and click the left fork twice.
- Right: Finish is offered, since both forks are set as they were for the tour. README.md and the ticket
  say that of Finish and of Tighten.
- Seen: it's gone until the trip is run again. So is Tighten, after the same steps without the spare line
  on the finished map. Finish also goes if a lake is removed and added again just as it was, when a crag
  had been added after it.

### For the owner to decide

- **Tighten can be offered and then refuse,** which is README.md's open question. Put Millbrook at 220,300
  and Gull Point at 380,300, draw the straight line and a spur from 600,300 to 660,345, click the fork, tour
  and finish. There the straight line alone earns Grand tour and Thrifty. The page says "Your tour is 69 m
  shorter than this map's own. Make it the one to beat", and Tighten then refuses for want of Special
  delivery. Should it be offered at all, or should that line say what's missing?
- **Twenty handmade maps of 1,000 one-rail lines slow more than the page's opening,** which took 2.6 s.
  A second tab also stalls for about 3 s when the first saves a stroke. With twenty drawn tours of
  11,760 m, each took about 0.6 s.

README.md's limits on handmade links are as it says, and you've accepted them already: one with a square
corner in under 2 m opens, and so does one with a line laid on another.

## 2027-01-08, a second review, of 8cc0be2

The code is as it was for the review above, so its bugs stand. I looked where it didn't, in Chromium: a
draft's typed fields, edits under laid track, tracing a finished map's hint, and how a link arrives. Touch
is Chromium's emulation, at 390 by 800. Places, "the straight line" and the empty start are as above.

These were sound:

- 900 links with bytes changed and the checksum mended. Each opened or got a notice, within a second.
- A link behind a query or index.html, one with percent escapes, and sharing from a page that isn't HTTPS.
- One letter changed in each of the 82 names in a save of three of My maps. All but one (bug 3) got a
  notice, and were kept aside.
- Double clicks on New map, Finish, Tighten and Delete, shortcuts behind a dialog, a stroke that's let go
  off the map, a scribble of 1,500 moves, Undo's 100 steps, and gaps of 21 to 80 m in a straight line.

### Bugs, worst first

**1. Tracing a finished map's hint is refused as too sharp, though the pen drew that tour.**

- Input: in a new map, move Millbrook to 480,220. Draw the straight line, and a spur from 400,300 to
  450,240. Click the fork, tour and finish. There, show the hint, draw the straight line, and trace the
  hint's spur exactly. It runs from 408,300, by about 429,291 and 438,271, to 450,240.
- Right: it's laid. The hint is legal track, and is all that a friend has to go by. README.md allows a hint
  that can't be drawn only in a handmade link.
- Seen: "Too sharp! Bend and join at a gentle slant", from either end. With up to 2 m of wobble, 16 tries
  in 20 were refused. The maker's straight stroke is still laid, but that isn't what the hint shows. Of 24
  random finished maps with branches, 5 had a line that was refused when it was traced exactly.

**2. By touch, what's typed in a draft's field is applied late, and so to the wrong thing.**

- Input: in a new map, by touch, and without pressing Enter:
  - (a) Type the title "Phone", draw the straight line, and tap Undo.
  - (b) Tap Add lake, type a radius of 100, tap the map at 700,120, and tap Draw track.
  - (c) With lakes of radius 50 at 300,120 and 700,120, tap the first, type a radius of 90, tap the second,
    and tap Apply.
- Right: as with a mouse. In (a) Undo takes the line, and the title is Phone. In (b) the lake's radius is
  100. In (c) the second lake is unchanged, since nothing was typed for it.
- Seen: in (a) the 720 m stay, and the map is Untitled while its field says Phone. In (b) the radius is 50.
  In (c) the second lake's radius becomes 90.

**3. Damage to a finished map's fork settings changes the map, with no notice.**

- Input: on a new map, draw the straight line and a spur from 300,300 to 360,345. Click the fork, tour and
  finish, and keep the link. In `caboose.shelf`, change `"thrown"` to `"throwm"` in the finished map's tour.
  Reload, and draw a line.
- Right: a notice names the map, and the text is kept aside. README.md counts a part that's "missing beside
  a name that the page doesn't know" as damage, and the same slip in a player's plan is reported.
- Seen: there's no notice, and no `caboose.shelf.unread`. Hint shows the fork the other way, and Share gives
  another link. The first link then adds a second map, which looks the same in My maps.

**4. A stroke across a 10 m gap lays track that doesn't close it.**

- Input: on a new map, draw the straight line, and move the yard one step, to 50,300. Draw from 80,300 to
  160,300, over the gap between the stub and the line.
- Right: the two are joined, as they are with the yard at 40,300. The stroke starts and finishes on track,
  dead in line with both. Failing that, it's refused.
- Seen: it lays 12 m, from 108,300 to 120,300, which lies over the stub's end and isn't joined to it. There's
  no message, and the trip is endless. The same stroke again is "Too sharp!" The first stroke fails from
  its other end too, and so does one from 800,300 to 900,300 with the shed at 910,300.

**5. A title that's too long is thrown away without its reason.**

- Input: in a new map, type the title "The Long Way Round the Three Lakes". Without pressing Enter, click
  Add lake, Edit the map, Draw track or Release the caboose.
- Right: the page says "A title has 1 to 30 characters", as it does after Enter. README.md says that an edit
  that breaks a limit is refused with its reason.
- Seen: the map is still Untitled, and once the click is over nothing says why.

### For the owner to decide

- **A link that's opened out of sight, with My maps full, leaves no trace.** Its notice goes after 10 s,
  even in a hidden tab, and the link is gone from the address. So the player finds some other map open, and
  no reason. A damaged link's notice stays until it's dismissed. Should this one?
- **Naming a map last costs its tour.** Tour a draft, go back to the yard, type a title and click Finish.
  The button vanishes under the click, and no map is added until the trip is run again. That's by the rule,
  but a title can't change a trip. Should it withdraw Finish?
- **A drag drops a change that hasn't been applied.** Pick Millbrook and choose the name Pippin, so that the
  map labels it Pippin. Drag it, and it's put down as Millbrook. A typed radius goes the same way. Should
  putting the piece down keep them?
