# Queen and Comb Lines

An editable diagram of a beekeeper's season. Each stand is a lane along a calendar, banded by yard.
Brown arcs move comb, and violet arcs pass on a queen's line. It traces foulbrood along the comb and
bad temper along the queens, and opens on an invented season of 326 colonies in eight yards.

It's a page with no server, written in Stet, whose pages are experimental. It has only been tried in
Chromium.

    stet run --watch                  # serves the page, and prints its address
    stet prove --thorough
    stet test --thorough --scripts    # needs Chromium

## Using it

- **Link.** Choose Split, Merge, Daughter queen or Borrowed brood, and drag from one lane to another.
  The link takes the day on which you drop it, so a drop on the names makes none. A split finds an
  empty stand in the yard where it lands, or gets a new pallet. With a keyboard or a finger, use
  **Add a link**.
- **Mark.** Click a lane on a day, and record foulbrood, a bad temper, a new queen, a death or
  destroyed comb. Click a link or a mark to change its date or delete it.
- **Restock.** Drop a split on a stand whose colony has gone or died that day, or record it as
  *Stocked*.
- **Trace.** *Disease* lights where the comb came from and went, and gives an inspection list by yard
  to tick off, print or download. *Temper* lists a marked queen's family. *Ancestry* shows both of a
  colony's lines. **Only traced** hides the rest.
- **By the pallet,** a drag pairs the living hives of two pallets in order, or requeens a pallet from
  one breeder. A merge or a loan of brood names each living hive on either pallet that it leaves out,
  both before and after it's made. Click a pallet's name to mark or move all of it. A mark passes over
  hives that can't have it, or already do.
- **Search** for hives, pallets or yards, with commas between them. Click a yard's name to fold it.

The season is saved in the browser. The **Season** menu downloads it, opens one or starts an empty
one, and `?` lists the shortcuts. A pallet or a yard can't be deleted, except by Undo. Undo also
brings back a season that was replaced, but only until the page is closed or another tab saves.

If a saved season can't be read, a warning offers to download its text exactly as it was saved. The
warning lasts through edits and reloads, until the text is discarded and that's confirmed. Each such
text has its own warning. If there's no room to keep one, the page says that it can't save changes.

## Restocking

- **A stand takes a new colony** from the day after its last one died or was merged away, any number
  of times, and keeps its number and lane. An entry belongs to the colony that's alive there that day,
  or else to the last one before it.
- **Restocking on the day of a death** moves the death to the day before, along with "Comb destroyed"
  if that's on the same day. No other date changes, and a merge never moves. The page names each such
  hive and its new date, during a drag and afterwards, and one Undo takes it all back. By the pallet,
  a death only moves if its stand does get a new colony. Giving a restocking a new date, or deleting
  it, moves no death.
- **A split that's dropped on a stand of either kind** goes there, or is refused. By the pallet, the
  stands that can be restocked on the pallet that it's dropped on count as empty. Otherwise only
  stands that were never used are found. Stocking a pallet restocks all that it can.
- **The next colony takes over a dead-out's comb,** which is traced as a merge on its first day. The
  page names each such dead-out, and says if foulbrood was found in it. A colony that was merged away
  leaves no comb.
- **"Comb destroyed"** leaves nothing to take over. Only a dead-out can have it, once, from the day it
  died until the day before any restocking, and it can have no mark on a later day.
- **Each traced colony has its own row.** Every list tells a stand's earlier colonies apart by the day
  each ended. One whose comb was taken over or destroyed isn't due, and says so even if it had
  foulbrood. A finding or a clean inspection is one colony's, and never excuses another.
- **Sharing a stand makes no queens kin.** Ancestry shows the colony whose day was clicked, or the
  latest if its number was. Its comb's line includes any that it took over.
- **A change is refused** if it would put two colonies on a stand on one day, or pass some other entry
  from one colony to another. No link can be dated in the gap between two.

The tickets were silent on these:

- **A mark goes by its date,** whichever of a stand's colonies was clicked. An entry that's given a
  new date goes to the colony of that day, except that a start or an end stays with its own.
- **A stand's number has the color of its latest colony.** On the lane, a bar begins each later
  colony, and a dotted arrow is comb that was taken over.
- **A pallet passes over a stand** that has any entry on or after the day of the restocking, other
  than a death and destroyed comb that would move back.
- **A dead-out with any other entry on the day it died,** such as foulbrood, a link or its own start,
  can't be restocked that day, since that entry would pass to the new colony. Stocking it alone or
  dropping one split on it is refused, and its death stays.
- **A hive that gives a split isn't restocked by it,** or by the rest of its pallet's, even if it died
  that day. They find other stands.
- **Undo and Redo name the moved deaths too,** as part of the change that they take back or repeat.
- **Any change that makes a takeover says so,** such as deleting "Comb destroyed". It speaks of
  foulbrood only if that was found in the dead-out itself.
- **A source's comb that's handed down twice** lists the source and its last holder, as merges do.

## Where the brief was silent

- **How long has a marked colony been infected?** Nobody knows, so at first all of its own comb is
  suspect, for its whole life. Edit the finding to blame one lot of frames, or to give a date, and
  what came or went before then is dropped.
- **A day has no order.** Comb that left on the day that suspect frames arrived is followed. A colony
  is alive on its first day and its last.
- **A source isn't taken to be infected.** It's listed for inspection, but what it gave to others is
  only traced once it's marked too. If it was merged away, the hive that has its comb is listed.
- **"Left in time" means no need to look.** It's said of comb that left before its hive became suspect
  in the traces that are switched on. It isn't said if any finding, on or off, makes that hive suspect
  by that day, or makes it a possible source or the holder of a source's comb, whatever the dates. A
  holder still counts once it's been merged away in turn. Comb that's only denied its green is unlit,
  and puts nobody on the list.
- **A daughter belongs to the queen who was in the breeder's hive that morning,** as a split's does,
  or on a colony's first day to its first queen. A hive's own daughter is recorded as *Superseded*,
  and not by a link to itself.
- **A queen isn't her hive.** A colony may later be given its old queen's granddaughter, and two
  established hives may swap daughters in a day. So a circle can only be made on the first day of
  each colony in it, and that's what is refused. A supersedure on a colony's first day is one.
- **Queens stay put.** The half of a split that keeps the old queen keeps the hive's number. The
  other half raises her daughter, unless it's given a queen that day. A merge keeps the receiver's.
- **A temper belongs to the queen who was there that morning,** even if she's replaced the same day.
  It's traced to her mother, sisters and descendants, but not to nieces.
- **A clean inspection counts** from the day of the finding, but only from the day after the last
  suspect frames arrive, since the hive may have been opened before they went in. It ticks off one
  hive, and doesn't shorten the trace.
- **A tick is dated** by "Inspected on", which stays in view above the list. That's the day of the
  season's latest entry until it's set. Then it stays until it's changed, the page is reloaded or the
  season is replaced in that tab. A tick is refused if the date is blank, outside the season or too
  soon to count. If it's too soon, the page names the first day that would count. Taking a tick back
  deletes each of that hive's inspections that count.
- **A mark that's new or changed is switched on.** Switching one isn't a step of Undo, but Undo puts
  the switches back as they were before the change that it undoes.

## The rules, and how they're kept

Each proof covers the calls that return. None says that a call can't panic or run for ever.

### Links

Proved, in `season` and `linking`:

- No link takes from a colony that wasn't alive that day, or gives to one. A colony begins and ends
  at most once. No line of daughters and mothers in the entries comes back to where it began. Every
  change, file and saved season is checked at run time, and it's proved that none that breaks these
  rules gets through.
- A refused change to the entries leaves the season as it was. An accepted one adds and removes just
  the entries that it was given, apart from the moves under *Stands*.
- If a season's checks say that a hive wouldn't be alive on some day, it wouldn't. They only blame a
  circle if every new queen goes into a living hive. A drag or link form that's dated outside
  the season is refused for that.
- An accepted drag or link form adds at least one link, and no other new entry. Each has the kind and
  the day that were asked for, and joins the hives or pallets that were pointed at, except that a
  split begins a new colony. Its stand was never used, or else is the one or on the pallet pointed at.
- From one living hive, on a day of the season, these are always made just as they're drawn: a split
  onto an unused stand, a new loan of brood to another living hive, and a merge into another. That
  covers a merge if the giver has no end or later entry, and the receiver isn't merged away itself
  or followed by another colony.
- The hives that a merge or a loan by the pallet is found to leave out are just those on the two
  pallets that are alive that day and in none of its links. That the page names them is only tested.

Only tested: that every other good change is accepted, including any restocking, that one leaves the
names and places alone, which entry a refusal names, how pallets are paired, and which stand or new
pallet is found for a split.

### Stands

Proved of every season that passes those checks, in `season`:

- A stand never has two colonies on one day.
- Each entry names its colonies, and they're just those that its date gives on their stands. A change
  keeps the other entries with their colonies, so it can't pass one to a different colony.

Proved of every accepted drag, link form and mark, in `season`, `linking` and `marking`:

- A death moves just if it's after its colony's first day, and that same change begins a colony on
  its stand on its very day. It moves back by one day, and so does that colony's "Comb destroyed" if
  it's on that day. No other entry changes, and none is lost.

Only tested: which stands a pallet's mark reaches, which colony gets an entry whose own date is
changed, when "Comb destroyed" is refused, and that the page names the dead-outs. So is that it names
each death that it moves, that one Undo takes it all back, and that the page moves no death when a
restocking is given a new date or deleted.

### Foulbrood

Proved of the outbreak that the page shows, in `comb`, `inspection`, `checklist` and `lighting`.
Here a hive is one colony, and a takeover counts as a merge.

- Both traces go only along recorded links and comb that was taken over. That's just where a colony
  begins on a stand whose last one died, and didn't have its comb destroyed. Neither trace misses it.
- Comb is exposed just if it left a marked colony that was suspect by then, or one that suspect frames
  had already reached. So comb that left earlier is never implicated by them.
- Comb is a source just if it reached a marked colony between the day that it became suspect and the
  finding, or reached a source by the day that it gave its own comb away. Every link in either trace
  is joined to a marked colony by links in order of date.
- Comb has "left in time" just if its hive became suspect, it left before every cause of that, it
  isn't a source, and no finding in the records, on or off, exposes it or makes its hive a source or
  one that a source's comb was merged into.
- Those links are given their three colors, exposed before source, and no other link is given one.
- A hive is listed just if it's marked, got exposed comb, is a source or holds a source's comb. It's
  listed once, with its own tag and yard, and the reasons behind it are just those of the traces.
- A listed hive is due unless it has foulbrood, was merged away, had its comb destroyed, or has been
  seen clean since the finding, and on a later day than any suspect comb reached it. If it was merged
  away, the hive that has its comb is listed. Where a source was merged away, it's proved that no
  inspection of that hive counts too soon, and only tested that one counts as soon as it should.
- The inspection that a clean hive is given is its latest.
- In `ticking`, a tick passes just if the date that it's given is in the season and counts for that
  hive, and its inspection has exactly that day. That the page gives it the date on show, and saves
  that inspection, is only tested.

### Queens

Proved, in `queens` and `temper`:

- A queen's mother is just the one that the entries give, by the rules above. A temper belongs to the
  queen who was there that morning, or on a colony's first day to its first queen. After that
  day, a queen who replaces another is nobody's mother on the day that she comes.
- A temper's family has just the marked queens and their mothers, sisters and descendants, each with
  her closest tie. That nobody is in it twice is only tested.

### Unreadable saves

It's proved, in `app`, that the page only calls its discard after a yes in a dialog. That nothing else
loses the text, and that its download is exact, is only tested, on drawn runs in two tabs.

### Where the proofs stop

They begin at the findings, marked queens or gesture that a rule is given, and end at the values that
it returns. The rest is only tested.

- **On drawn seasons,** against a slow model that calls none of the rules (`rules/plain.tests`): which
  changes and gestures are accepted, the moved deaths that are named, both traces, the inspection
  list's order, and the days for which each lane is lit. Also that a season which an earlier build
  accepted still opens.
- **Undo and Redo,** on the real page, through eight drawn runs of 30 steps with fixed seeds. They mix
  drags, refusals, deletions, new dates, pallets, ticks, switched-off marks and restockings on the
  day of a death, on seasons with restocked stands. After each step, what's saved, the links' colors
  and the listed hives have to match the model, and a moved death has to be named. After Undo or
  Redo, the lists and the lighting have to be just as they were.
- **By examples alone:** the Ancestry tab, all wording and the days in it, search, folding, the forms,
  files, printing, two tabs' edits at once and the drawing's geometry.
- **By hand alone:** that the latest entries outlast a killed browser.

## The code

In `site/src`, `rules` has the season and its traces, and `drawing` has the geometry. Neither has
vars or views. `state` holds the page's vars and `views` draws them. The styles are in `site/styles`.
The longer proofs are in `rules/proofs`.

Each colony has its own id, and a stand has that of its first. Takeovers are never saved. A season
works them out, and adds them to the `history` that comb is traced along.

The page uses Stet's look, data table, panes, undo, icons, dialogs, toasts, tabs, menus, tooltips,
shortcuts, uploads and combobox. It leaves out `zoomable`, which scales both ways, where here only
the calendar stretches and the names stay put. It leaves out `tree_view`, which draws only the rows
near the screen, where each of these has to stay level with its lane in one tall drawing.
