# Reviews

## 2027-01-08, of f6a56a2

I tried the built page in Chromium, by mouse, keys and touch. Places are in the map's meters, and each
input starts with nothing saved. "The straight line" is drawn from 120,300 to 840,300.

These were sound:

- 200 trips on random drawn layouts, 62 of them endless, against a separate model of the forks, the 30°
  rule, postcards, meters and when Finish is offered. The 33 that could be finished opened from their
  links with the same hint and Special delivery.
- Links of 1,000, 1,001 and 7,000 rails, links cut short, and a drawn tour of 11,760 m.
- Titles with 30 emoji, markup, a NUL or half a surrogate pair, through a reload and a link.
- Twelve kinds of damage to the save of My maps, full or blocked storage, a 21st map, and going Back to a
  page after another tab has drawn.

### Bugs, worst first

**1. Of two links that are opened at once, one map is lost without a word.**

- Input: finish the straight line under the titles A and B, and share each. In another browser, load the
  two links in two tabs at the same moment, as "Open all" on a folder of bookmarks would.
- Right: My maps holds both, or a notice says that one wasn't added. README.md says that opening a link
  adds its map, and that adding one changes nothing about any other.
- Seen: My maps holds just one, also after a reload. The other's tab shows Once Around, with no notice, and
  its link is gone from the address. That happened 10 times in 10. With the tabs 20 ms apart it was 4 in 10,
  and at 50 ms never. With 15 finished maps of 10 km already saved, it was 10 in 10 at 100 ms apart, and
  never at 300 ms.

**2. A stroke that only goes along existing track spends forks on track that can't be seen.**

- Input: on map 1, drag from the caboose at 60,500 along its track to 120,500. Then trace the hint.
- Right: the first drag lays nothing, or is refused as running on top of other track. It never leaves the
  track, and isn't the short, steep stroke of README.md's limits.
- Seen: it lays 12 m within 2 m of the yard's stub, and spends the map's last fork. The hint is then refused
  with "You have no forks left."
- Likewise, on a new map draw the straight line twice. The second lays 36 m on top of the first, and spends
  both forks. So do 200,300 to 500,300 and 300,300 to 360,300, with 24 m. On the map that's finished from
  one straight line, drawing it twice makes 756 m, and the trip misses Thrifty.

**3. Erasing one line resets the fork of another that's dashed at the time.**

- Input: in a new map, move Millbrook to 480,150. Draw the straight line, a branch through 250,300, 330,260,
  410,200 and 480,150, and a spare line from 700,100 to 800,100. Click the fork, and the trip is a grand
  tour. Add a crag of radius 30 at 370,230, which dashes the branch. Erase the spare line. Remove the crag.
- Right: the branch is laid again with its fork as it was set, as it is if the spare line isn't erased.
  Nothing was done to that fork or its lines.
- Seen: the fork points straight on, with no notice, and the trip misses Millbrook.

**4. Finish and Tighten are withdrawn though the track and forks are as they were.**

- Input: on a new map, draw the straight line, spurs from 300,300 to 360,345 and from 600,300 to 660,345,
  and a spare line from 300,100 to 400,100. Click the left fork and then the right, and tour. Go back to
  the yard, and click the left fork twice.
- Right: Finish is offered, since both forks are set as they were for the tour. README.md and the ticket
  say that of Finish and of Tighten.
- Seen: it's gone until the trip is run again. So is Tighten, after the same steps without the spare line
  on the finished map. Finish also goes if a lake is removed and added again just as it was, when a crag
  had been added after it.

### For the owner to decide

- **Tighten can be offered and then refuse,** which is README.md's open question. Put Millbrook at 220,300
  and Gull Point at 380,300, draw the straight line and a spur from 600,300 to 660,345, click the fork, tour
  and finish. There the straight line alone earns Grand tour and Thrifty. The page says "Your tour is 69 m
  shorter than this map's own. Make it the one to beat", and Tighten then refuses for want of Special
  delivery. Should it be offered at all, or should that line say what's missing?
- **Twenty handmade maps of 1,000 one-rail lines slow more than the page's opening,** which took 2.6 s.
  A second tab also stalls for about 3 s when the first saves a stroke. With twenty drawn tours of
  11,760 m, each took about 0.6 s.

README.md's limits on handmade links are as it says, and you've accepted them already: one with a square
corner in under 2 m opens, and so does one with a line laid on another.
