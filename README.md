# Queen and Comb Lines

An editable diagram of a beekeeper's season. Each stand is a lane along a calendar, banded by yard.
Brown arcs move comb, and violet arcs pass on a queen's line. It traces foulbrood along the comb and
bad temper along the queens, and opens on an invented season of 326 colonies in eight yards.

It's a page with no server, written in Stet, whose pages are experimental. It has only been tried in
Chromium.

    stet run --watch                  # serves the page, and prints its address
    stet prove --thorough
    stet test --thorough --scripts    # needs Chromium

## Using it

- **Link.** Choose Split, Merge, Daughter queen or Borrowed brood, and drag from one lane to another.
  The link takes the day on which you drop it, so a drop on the names makes none. A split finds an
  empty stand in the yard where it lands, or gets a new pallet. With a keyboard or a finger, use
  **Add a link**. A finger on the diagram never makes one: it selects, scrolls or does nothing.
- **Mark.** Click a lane on a day, and record foulbrood, a bad temper, a new queen, a death or
  destroyed comb. A mark is saved on the day that "Day to record" shows, and is refused while that's
  impossible, half typed or blank. The field then stays empty until a date is typed or a lane is
  clicked. Click a link or a mark to change its date or delete it.
- **Restock.** Drop a split on a stand whose colony has gone or died that day, or record it as
  *Stocked*.
- **Trace.** *Disease* lights where the comb came from and went, and gives an inspection list by yard
  to tick off, print or download. *Temper* lists a marked queen's family. *Ancestry* shows both of a
  colony's lines. **Only traced** hides the rest.
- **By the pallet,** a drag pairs the living hives of two pallets in order, or requeens a pallet from
  one breeder. A merge or a loan of brood names each living hive on either pallet that it leaves out,
  both before and after it's made. Click a pallet's name to mark or move all of it. Its mark goes on
  just those hives that could each have it alone, and is refused with a reason only if there are none.
- **Search** for hives, pallets or yards, with commas between them. Click a yard's name to fold it.

The season is saved in the browser. The **Season** menu downloads it, opens one or starts an empty
one, and `?` lists the shortcuts. A pallet or a yard can't be deleted, except by Undo. Undo also
brings back a season that was replaced. It goes back at most 200 changes, and only until the page is
closed or another tab saves.

No two stands have the same tag, and no two yards the same name. Names that differ only by case,
accents or spaces of any kind around them are the same name. A file with two such names is refused,
and a saved season with them can't be read.

If a saved season can't be read, a warning offers to download its text exactly as it was saved. The
warning lasts through edits and reloads, until the text is discarded and that's confirmed. Each such
text has its own warning. If there's no room to keep one, the page says that it can't save changes.

## Blaming frames

- **A finding blames every lot of frames** that came into its colony on its "Suspect since" day,
  whether that day was clicked or typed.
- **When a blamed lot gets a new date or is deleted,** the finding becomes suspect from the earliest
  of those lots that still reach its colony by the day of the finding. If none does, all its comb is
  suspect again. The page says how each finding changed, and one Undo takes it all back. A finding's
  own date never moves.
- **A finding counts as already recorded on its day,** whatever it blames. So its colony can't be
  marked again that day, or have another finding moved there. A season that has two still opens.

The ticket was silent on these:

- **A takeover is a lot too.** It gets a new date with its restocking, and "Comb destroyed" deletes
  it.
- **Only the day is remembered.** If one of two blamed lots is dated later, the finding stays with
  the other, and no longer follows the first.
- **A new date can put blamed frames in an earlier colony on the stand.** If that colony's comb came
  on to the marked one, all its comb is suspect again, so that they stay in the trace.
- **A finding that follows its frames is switched on.** If it then says just what another finding of
  that colony and day says, the two become one.

## Restocking

- **A stand takes a new colony** from the day after its last one died or was merged away, any number
  of times, and keeps its number and lane. An entry belongs to the colony that's alive there that day,
  or else to the last one before it.
- **Restocking on the day of a death** moves the death to the day before, along with "Comb destroyed"
  if that's on the same day. No other date changes, and a merge never moves. The page names each such
  hive and its new date, during a drag and afterwards, and one Undo takes it all back. By the pallet,
  a death only moves if its stand does get a new colony. Giving a restocking a new date, or deleting
  it, moves no death.
- **A split that's dropped on a stand of either kind** goes there, or is refused. By the pallet, the
  stands that can be restocked on the pallet that it's dropped on count as empty. Otherwise only
  stands that were never used are found. Stocking a pallet restocks all that it can.
- **The next colony takes over a dead-out's comb,** which is traced as a merge on its first day. The
  page names each such dead-out, and says if foulbrood was found in it. A colony that was merged away
  leaves no comb.
- **"Comb destroyed"** leaves nothing to take over. Only a dead-out can have it, once, from the day it
  died until the day before any restocking, and it can have no mark on a later day.
- **Each traced colony has its own row.** Every list tells a stand's earlier colonies apart by the day
  each ended. One whose comb was taken over or destroyed isn't due, and says so even if it had
  foulbrood. A finding or a clean inspection is one colony's, and never excuses another.
- **Sharing a stand makes no queens kin.** Ancestry shows the colony whose day was clicked, or the
  latest if its number was. Its comb's line includes any that it took over.
- **A change is refused** if it would put two colonies on a stand on one day, or pass some other entry
  from one colony to another. No link can be dated in the gap between two.

The tickets were silent on these, and the owner has accepted them:

- **A mark goes by its date,** whichever of a stand's colonies was clicked. An entry that's given a
  new date goes to the colony of that day, except that a start or an end stays with its own.
- **A stand's number has the color of its latest colony.** On the lane, a bar begins each later
  colony, and a dotted arrow is comb that was taken over.
- **A pallet passes over a stand** that has any entry on or after the day of the restocking, other
  than a death and destroyed comb that would move back.
- **A dead-out with any other entry on the day it died,** such as foulbrood, a link or its own start,
  can't be restocked that day, since that entry would pass to the new colony. Stocking it alone or
  dropping one split on it is refused, and its death stays.
- **A hive that gives a split isn't restocked by it,** or by the rest of its pallet's, even if it died
  that day. They find other stands.
- **Undo and Redo name the moved deaths too,** as part of the change that they take back or repeat.
- **Any edit that makes a takeover says so,** such as deleting "Comb destroyed". It speaks of
  foulbrood only if that was found in the dead-out itself.
- **A source's comb that's handed down twice** lists the source and its last holder, as merges do.

## Where the brief was silent

- **How long has a marked colony been infected?** Nobody knows, so at first all of its own comb is
  suspect, for its whole life. Edit the finding to blame one lot of frames, or to give a date, and
  what came or went before then is dropped.
- **A day has no order.** Comb that left on the day that suspect frames arrived is followed. A colony
  is alive on its first day and its last.
- **A source isn't taken to be infected.** It's listed for inspection, but what it gave to others is
  only traced once it's marked too. If it was merged away, the hive that has its comb is listed.
- **"Left in time" means no need to look.** It's said of comb that left before its hive became suspect
  in the traces that are switched on. It isn't said if any finding, on or off, makes that hive suspect
  by that day, or makes it a possible source or the holder of a source's comb, whatever the dates. A
  holder still counts once it's been merged away in turn. Comb that's only denied its green is unlit,
  and puts nobody on the list.
- **A daughter belongs to the queen who was in the breeder's hive that morning,** as a split's does,
  or on a colony's first day to its first queen. A hive's own daughter is recorded as *Superseded*,
  and not by a link to itself.
- **A queen isn't her hive.** A colony may later be given its old queen's granddaughter, and two
  established hives may swap daughters in a day. So a circle can only be made on the first day of
  each colony in it, and that's what is refused. A supersedure on a colony's first day is one.
- **Queens stay put.** The half of a split that keeps the old queen keeps the hive's number. The
  other half raises her daughter, unless it's given a queen that day. A merge keeps the receiver's.
- **A temper belongs to the queen who was there that morning,** even if she's replaced the same day.
  It's traced to her mother, sisters and descendants, but not to nieces.
- **A clean inspection counts** from the day of the finding, but only from the day after the last
  suspect frames arrive, since the hive may have been opened before they went in. It ticks off one
  hive, and doesn't shorten the trace.
- **A tick is dated** by "Inspected on", which stays in view above the list. That's the day of the
  season's latest entry until it's set. Then it stays until it's changed, the page is reloaded or the
  season is replaced in that tab. A tick is refused if the date is blank, outside the season or too
  soon to count. If it's too soon, the page names the first day that would count. Taking a tick back
  deletes each of that hive's inspections that count.
- **A mark that's new or changed is switched on.** Switching one isn't a step of Undo, but Undo puts
  the switches back as they were before the change that it undoes.

## Known limits

- By the pallet, a hive that died that day still takes part in splits and merges.
- A takeover isn't announced by Undo or Redo, and doesn't warn of comb that's only exposed.
- A split of a merged source's comb isn't listed.
- Long tags are cut short on the lanes.
- Opening a file that matches the open season is no step of Undo.
- In "Add a link", a lone 0 typed over the day is taken as the 1st once the field is left, even by
  the click that adds the link.
- A pen drags a link as a mouse does.

## The rules, and how they're kept

The proofs are about the rules, which take a season and a change or some marks, and give an answer.
What the page hands to them, and how it shows and saves their answers, is only tested. No proof says
that the page can't crash or hang. [REVIEWS.md](REVIEWS.md) has what reviews have found.

### Links

Every change, file and saved season is checked when it's made or opened. It's proved, in `season`,
that none gets through unless:

- Both colonies of every link were alive on its day.
- Each colony begins at most once, and ends at most once.
- No queen is her own ancestor.

Also proved, in `season` and `linking`:

- A refused change to the entries leaves the season as it was. An accepted one adds and removes just
  the entries that it was given, apart from the deaths that move under *Stands*, and the findings
  that follow their frames under *Foulbrood*.
- An accepted drag or link form adds one or more links, and no other entry. Each has the kind and the
  day that were asked for, and joins the hives or pallets that were pointed at. A split instead
  begins a new colony, on the stand or pallet that was pointed at, or on a stand that was never used.
- Three links from one living hive, on a day of the season, are always made just as they're drawn:
  - a split onto a stand that was never used;
  - a new loan of brood to another living hive;
  - a merge into another living hive, if the giver has no end and no later entry, and the receiver is
    never merged away and its stand isn't restocked later.
- A drag or link form that's dated outside the season is refused for that reason.
- A merge or a loan by the pallet finds every hive that it leaves out: each one on either pallet
  that's alive that day and in none of its links. It finds no others.

Only tested:

- That any other good change is accepted. That includes every restocking and every mark.
- That an entry with a new date has the kind, the day and the hives that were asked for.
- That a finger never makes a link, and which names count as the same.
- How pallets are paired, and which stand or new pallet a split gets.
- That a change to the entries leaves names and places alone, and that a change to names, pallets or
  the season's dates keeps the entries.
- That a refusal gives the right reason. Two parts are proved of the check above: a hive that it calls
  not alive wouldn't be, and it never blames a circle of queens while a new queen has no living hive.

### Marks

Proved, in `marking` and `season`:

- An accepted mark has the kind and the day that were asked for.
- If any of the chosen stands could have it alone, an accepted mark goes on just those, once each.
  That's found by trying it on each of them.
- No change to the entries gives a colony a second finding on one day, whatever the first blames.

Only tested: that the day asked for is the one on show, that a mark goes to the stand's colony of
that day, and that a pallet's is refused just if none of its hives could have it.

### Stands

Proved of every season, in `season`:

- A stand never has two colonies on one day.
- An entry always belongs to the colony that had its stand on its day, or else the last one before.
  No change passes some other entry to a different colony.

Proved of every accepted drag, link form and mark, in `season`, `linking` and `marking`:

- Restocking a stand on the day that its colony died moves the death back by one day, along with
  "Comb destroyed" if it's on that day. A death on a colony's first day never moves.
- No other entry changes, and none is lost. A finding may then follow its frames, as under
  *Foulbrood*.

Only tested: that the page names each moved death and each dead-out whose comb is taken over, that
one Undo takes it all back, that a new date for a restocking or its deletion moves no death, and when
"Comb destroyed" is refused.

### Foulbrood

Proved in `comb`, `blame`, `inspection`, `checklist`, `lighting` and `ticking`. Here a hive means one
colony, and taking over a dead-out's comb counts as a merge.

Blamed frames:

- After a change, each lot that a finding blamed is still traced back from it, if that lot still
  reaches its colony by the day of the finding, directly or through other hives.
- Following them changes only what findings blame. No finding's day moves, and no other entry
  changes.
- Only tested: finding what became of each lot, which day the finding is then suspect from, that the
  others stay as they were, and that the page says so and makes it one step of Undo.

The traces:

- They go only along recorded links and takeovers, and never miss a takeover. There's one wherever a
  colony begins on a stand whose last colony died and didn't have its comb destroyed.
- Comb is *exposed* ("Went to") just if it left a marked hive that was suspect by then, or a hive that
  exposed comb had reached by then. So comb that left before suspect frames came is never implicated
  by them.
- Comb is *traced back* ("Came from") just if it reached a marked hive while that was suspect, up to
  the day of the finding, or reached a hive by the day that it gave traced-back comb away. The hive
  that such comb came from is a *source*.
- Every link in either trace leads to or from a marked hive, by links in order of date.
- Comb has "Left in time" just if its hive became suspect only after it left, and no finding, on or
  off, casts doubt on it. A finding does that if it exposes the comb, or makes its hive a source or
  one that a source's comb was merged into.
- Just those three kinds of link are given a color. One that's on both traces shows as exposed.

The inspection list:

- A hive is listed just if it's marked, got exposed comb, is a source, or holds the comb of a source
  that was merged away. It's listed once, with its own tag and yard, and for just the reasons that
  the traces give.
- A listed hive is due unless it has foulbrood, was merged away, had its comb destroyed, or has a
  clean inspection that counts. If it was merged away, the hive that has its comb is listed.
- An inspection counts from the day of the finding, but only from the day after the hive last got
  exposed comb or a merged source's. For a merged source's, it's proved that none counts too soon,
  and only tested that one counts as soon as it should.
- A clean hive's date is that of its latest inspection.
- A tick is allowed just if its date is in the season and counts for that hive, and it makes an
  inspection on exactly that day. That this is the date on show, and is saved, is only tested.

### Queens

Proved, in `queens` and `temper`:

- A queen's mother is just the one that the entries give, by the rules under *Where the brief was
  silent*. A queen is nobody's mother on the day that she comes, unless she's her colony's first.
- A temper belongs to the queen who was there that morning, or on a colony's first day to its first
  queen.
- A temper's family is just the marked queens and their mothers, sisters and descendants, each with
  her closest tie.

Only tested: that the Temper list has each of them once, with the right hive, yard and days.

### Unreadable saves

It's proved, in `app`, that the page only discards one after a yes in a dialog. That nothing else
loses its text, and that its download is exact, is only tested, on random runs in two tabs.

### How the rest is tested

- **On random seasons,** against a slow model that calls none of the rules (`rules/plain.tests`):
  which changes and gestures are accepted, the hives that a pallet's mark goes on, the moved deaths
  that are named, how findings follow their frames, both traces, the inspection list's order, and the
  days for which each lane is lit. Also that a season which an earlier build accepted still opens,
  unless two of its names are now the same.
- **Undo and Redo,** on the real page, through eight random runs of 30 steps with fixed seeds. They
  mix drags, refusals, deletions, new dates, pallets, ticks, switched-off marks and restockings on
  the day of a death, on seasons with restocked stands. After each step, what's saved, the links'
  colors and the listed hives have to match the model, and a moved death has to be named. After Undo
  or Redo, the lists and the lighting have to be just as they were. Three more runs only correct
  blamed frames.
- **Touches and typed dates,** on the real page, through random runs with fixed seeds. Touch is
  emulated, and hasn't been tried on a real phone.
- **By examples alone:** the Ancestry tab, all wording and the days in it, search, folding, the forms,
  files, printing, two tabs' edits at once and the drawing's geometry.
- **By hand alone:** that the latest entries outlast a killed browser.

## The code

In `site/src`, `rules` has the season and its traces, and `drawing` has the geometry. Neither has
vars or views. `state` holds the page's vars and `views` draws them. The styles are in `site/styles`.
The longer proofs are in `rules/proofs`.

Each colony has its own id, and a stand has that of its first. Takeovers are never saved. A season
works them out, and adds them to the `history` that comb is traced along.

The page uses Stet's look, data table, panes, undo, icons, dialogs, toasts, tabs, menus, tooltips,
shortcuts, uploads and combobox. It leaves out `zoomable`, which scales both ways, where here only
the calendar stretches and the names stay put. It leaves out `tree_view`, which draws only the rows
near the screen, where each of these has to stay level with its lane in one tall drawing.
