# Queen and Comb Lines

This page is an editable diagram of a beekeeper's season. He records his splits, merges, daughter
queens and borrowed brood on a calendar. It then traces foulbrood along the comb, to tell him which
hives to open, and bad temper along the queens. It opens on an invented season of 326 colonies in
eight yards.

It has no server, and saves the season in the browser. It's written in Stet, whose pages are
experimental, and has only been tried in Chromium.

    stet run --watch                  # serves the page, and prints its address
    stet prove --thorough             # proves its claims
    stet test --thorough --scripts    # runs its tests, which need Chromium

## The words that it uses

- A **stand** is a numbered place for a hive, on a pallet in a yard. Each has a lane in the diagram.
- A **colony** is the bees on a stand, from the day that they're stocked or split off until they die
  or are merged away. To **restock** a stand is to give it another. "Hive" means a stand's colony.
- A **dead-out** is a colony that has died, and left its comb. In a **takeover**, the next colony on
  its stand gets that comb.
- An **entry** is anything that's recorded on a day. A **link** is an entry between two colonies.
  Brown links move comb, and violet ones pass on a queen's line. A **mark** is any other entry.
- A **finding** is a mark that says that foulbrood was found in a colony.
- A **lot** is the frames that came into a colony by one split, merge, loan of brood or takeover.

## Tracing an outbreak

Open the page on the invented season, where foulbrood was found in hive 117 on 24 Jul. If you've
changed it, choose "Load the invented season…" from the Season menu.

1. Look at the Disease tab. The diagram lights where 117's comb came from and where it went, and the
   list says "8 hives to open in 4 yards".
2. Say that you suspect the brood that 117 borrowed in May. Click Edit beside "Foulbrood in 117, 24
   Jul", and then click "Brood from 112 into 117, 2 May" below the diagram. Hives 113 and 235 leave
   the list, which now says "6 hives to open in 4 yards".
3. Say that you've opened 141, and it's healthy. Set "Inspected on" to 30 Jul 2026, and tick 141.
   The page says "141 inspected clean, 30 Jul", and five are left: 311, 103, 214, 241 and 526.
4. Click Undo twice to bring back the eight.

For your own outfit, start an empty season from the Season menu, add pallets and drag links between
their lanes. To trace a case, click its lane on the day that you found it, and click Foulbrood.
Pressing `?` lists the shortcuts.

## The rules

### The diagram

- Search finds hives, pallets and yards, with commas between them. Clicking a yard's name folds it,
  and "Only traced" hides the hives that aren't in the trace.
- A stand's number has the color of its latest colony. On its lane, a bar begins each later colony,
  and a dotted arrow is a takeover.
- A finger selects, scrolls or does nothing. It never makes a link.

### Links

- To make a link, choose its kind and drag from one lane to another, or use "Add a link". A drag
  takes the day on which it's dropped, so a drop on the names makes nothing.
- A link is refused, changing nothing, if it's outside the season, if either colony wasn't alive
  that day, or if it makes a queen her own ancestor. A colony begins only once and ends only once,
  and is alive on both of those days.
- A split goes to the stand that it's dropped on, if that was never used or is to be restocked.
  Otherwise it finds a stand that was never used in that yard, or gets a new pallet.
- By the pallet, a drag pairs the living hives of two pallets in order, or requeens a pallet from
  one breeder. A merge or a loan names each living hive on either pallet that it leaves out, both
  before and after it's made.
- Click a link or a mark to give it a new date or delete it.

### Marks

- Click a lane on a day to record foulbrood, a bad temper, a clean inspection, a new queen, a death,
  destroyed comb or a stocking.
- A mark is saved on the day that "Day to record" shows, and is refused while that's impossible,
  half typed or blank. The field then stays empty until a date is typed or a lane is clicked.
- Click a pallet's name to mark or move all of it. A mark for several hives goes on just those that
  could each have it alone, and is refused, with a reason, only if there are none.
- A colony can't get a second finding on one day, by a mark or by a new date, whatever the first one
  blames. A season that already has two still opens.
- A finding or a bad temper is switched on, and so traced, whenever it's new or changed. Its box
  beside the diagram switches it off.

### Restocking

- A stand takes a new colony from the day after its last one died or was merged away, any number of
  times, and keeps its number and lane. To restock it, drop a split on it or mark it as Stocked.
- An entry belongs to the colony that's alive on its stand that day, or else to the last one before
  it, whichever was clicked. That holds for a new date too, except that a start or an end stays with
  its own colony. No link can be dated in the gap between two colonies.
- A change is refused if it would put two colonies on a stand on one day, or pass some other entry
  from one colony to another.
- One split that's dropped on a stand whose colony has gone, or died that day, goes there or is
  refused. A pallet's splits count the stands that can be restocked on the pallet that they're
  dropped on as empty, and stocking a pallet restocks all that it can. Both pass over a stand that
  has an entry on that day or later, other than those that move back.
- A hive that gives a split isn't restocked by it, or by the rest of its pallet's, even if it died
  that day. They find other stands.

**Moved deaths**

- Restocking on the day of a death moves the death back a day, along with "Comb destroyed" if that's
  on the same day. No other date changes, and a merge never moves. By the pallet, a death only moves
  if its stand does get a new colony.
- A dead-out that has any other entry on the day it died, such as a finding, a link or its own
  start, can't be restocked that day, and its death stays.
- The page names each hive whose death moves, and its new date, during a drag, afterward and on Undo
  and Redo.
- Giving a restocking a new date, or deleting it, moves no death.

**Takeovers**

- The next colony takes over a dead-out's comb, which is traced as a merge on its first day. A
  colony that was merged away leaves no comb.
- "Comb destroyed" leaves nothing to take over. Only a dead-out can have it, once, from the day it
  died until the day before any restocking, and it can have no mark on a later day.
- Any edit that makes a takeover names the dead-out, even deleting "Comb destroyed". It warns of
  foulbrood only if that was found in the dead-out itself.

### Foulbrood

- Nobody knows how long a colony has been infected, so at first a finding suspects all of its comb,
  for its whole life. Once it's given a "Suspect since" day, what came or went before that is
  dropped.
- Comb is **exposed** ("Went to") if it left a marked hive that was suspect by then, or a hive that
  exposed comb had reached by then. So comb that left before suspect frames came is never implicated
  by them. A day has no order, so comb that left on the day that they came is exposed.
- Comb is **traced back** ("Came from") if it reached a marked hive while that was suspect, up to
  the day of the finding, or reached a hive by the day that it gave traced-back comb away. The hive
  that such comb came from is a **source**. A source isn't taken to be infected, so what it gave to
  others is only traced once it's marked too.
- Comb has **left in time**, and needs no look, if its hive only became suspect afterward in the
  traces that are switched on, and no finding casts doubt on it. A finding does that, whether it's
  on or off, if it exposes the comb, or makes its hive a source or ever the holder of a source's
  comb, whatever the dates. Comb that's only in doubt is unlit, and puts nobody on the list.
- Just those three kinds of link are lit. One that's both exposed and traced back shows as exposed.

### Blaming frames

- A finding **blames** every lot that came into its colony on its "Suspect since" day, whether that
  day was typed or a lot was clicked.
- When a blamed lot gets a new date or is deleted, the finding follows it. It becomes suspect from
  the earliest of those lots that still reach its colony by the day of the finding, or else all its
  comb is suspect again. The page says how each finding changed. A finding's own date never moves.
- A takeover gets a new date with its restocking, and "Comb destroyed" deletes it.
- Only the day is remembered. If one of two blamed lots is dated later, the finding stays with the
  other, and no longer follows the first.
- A new date can put a blamed lot in an earlier colony on the stand. If that colony's comb came on
  to the marked one, all its comb is suspect again, so that the lot stays in the trace.
- If a finding comes to say just what another of that colony and day says, the two become one.

### The inspection list

- The list goes by yard, and can be ticked off, printed or downloaded. A hive is listed if it's
  marked, got exposed comb, is a source, or now holds the comb of a source that was merged away. If
  a source's comb was handed on twice, the source and its last holder are listed.
- Each colony has its own row, and every list tells a stand's earlier colonies apart by the day each
  ended. A finding or a clean inspection is one colony's, and never excuses another.
- A listed hive is due unless it has foulbrood, was merged away, had its comb taken over or
  destroyed, or has a clean inspection that counts. Its row says that its comb was taken over or
  destroyed even if it had foulbrood.
- An inspection counts from the day of the finding, but only from the day after the hive last got
  exposed comb or a merged source's, since it may have been opened before that went in. It doesn't
  shorten the trace. A clean hive shows the date of its latest inspection.
- A tick records an inspection on the day in "Inspected on", which stays in view above the list.
  That's the day of the season's latest entry until it's set. Then it stays until it's changed, the
  page is reloaded or the season is replaced in that tab.
- A tick is refused if its date is blank, outside the season or too soon to count. If it's too soon,
  the page names the first day that would count. Taking a tick back deletes each of that hive's
  inspections that count.

### Queens

- Queens stay put. The half of a split that keeps the old queen keeps the hive's number, and the
  other half raises her daughter, unless it's given a queen that day. A merge keeps the receiver's
  queen, and sharing a stand makes no queens kin.
- A daughter, or a bad temper, belongs to the queen who was in the hive that morning, even if she's
  replaced that day. On a colony's first day, it belongs to its first queen. A hive's own daughter
  is recorded as Superseded, and not by a link to itself.
- A colony may later be given its old queen's granddaughter, and two established hives may swap
  daughters in a day. So a queen could only be her own ancestor by a circle on the first day of each
  colony in it. A supersedure on a colony's first day is such a circle.
- The Temper tab lists a marked queen with her mother, sisters and descendants, but not her nieces.
- The Ancestry tab shows both lines of the colony whose day was clicked, or of a stand's latest if
  its number was. Its comb's line includes any that it took over.

### Names

- No two stands have the same tag, and no two yards the same name. Names that differ only by case,
  accents or spaces of any kind around them are the same name. A file with two such names is
  refused, and a saved season with them can't be read.
- A pallet or a yard can't be deleted, except by Undo.

### Saving and Undo

- The Season menu downloads the season, opens one or starts an empty one.
- One Undo takes back a whole change, with its traces, the deaths that it moved and the findings
  that followed it. It also brings back a season that was replaced. It goes back at most 200
  changes, and only until the page is closed or another tab saves.
- Switching a mark on or off isn't a step of Undo, but Undo puts the switches back as they were
  before the change that it undoes.
- If a saved season can't be read, a warning offers to download its text exactly as it was saved.
  The warning lasts through edits and reloads, until the text is discarded and that's confirmed.
  Each such text has its own warning. If there's no room to keep one, the page says that it can't
  save.

## Known limits

- By the pallet, a hive that died that day still takes part in splits and merges.
- A takeover isn't announced by Undo or Redo, and doesn't warn of comb that's only exposed.
- A split of a merged source's comb isn't listed.
- Long tags are cut short on the lanes.
- Opening a file that matches the open season is no step of Undo.
- In "Add a link", a lone 0 typed over the day is taken as the 1st once the field is left, even by
  the click that adds the link.
- A pen drags a link as a mouse does.

## What's proved, and what's only tested

The proofs are about functions that take a season and a change or some marks, and give an answer.
What the page hands to them, and how it shows and saves their answers, is only tested. No proof says
that the page can't crash or hang.

It's proved that:

- **Every change, file and saved season** is checked. None gets through with a link whose colonies
  weren't both alive, a colony that begins or ends twice, a queen who's her own ancestor, two
  colonies on a stand at once, or an entry that belongs to the wrong one.
- **A change to the entries** leaves the season as it was if it's refused. Otherwise it adds and
  removes just what it was given, apart from moved deaths and findings that follow their lots, and
  gives no colony a second finding on one day.
- **An accepted drag or link form** adds only links, with the kind, the day and the hives or pallets
  that were asked for. A split begins a colony on the stand or pallet that was pointed at, or on a
  stand that was never used. A pallet's merge or loan finds just the hives that it leaves out.
- **Three links are always accepted** from one living hive on a day of the season. They're a split
  onto a stand that was never used, a new loan to another living hive, and a merge into another, if
  the giver has no end or later entry and the receiver is never merged away or replaced.
- **An accepted mark** has the kind and the day that were asked for. If any of the chosen stands
  could have it alone, which is found by trying each, it goes on just those, once each.
- **A drag, a link form or a mark** moves just the deaths and destroyed comb that the rules say.
- **The traces of foulbrood** light just the comb that the rules call exposed, traced back or left
  in time. They go only along links and takeovers, in order of date, and never miss a takeover.
- **A blamed lot** is still traced back after a change, if it still reaches its colony by the day of
  the finding. Following the lots changes only what findings blame.
- **The inspection list** has just the hives that the rules say, once each, with the right tag,
  yard, reasons and clean date. If one was merged away, the hive that has its comb is listed. Just
  the right ones are due, except that for a merged source's comb it's proved only that no inspection
  counts too soon.
- **A tick** is allowed just if its date is in the season and counts, and makes an inspection that
  day.
- **Each queen's mother,** and the queen that a temper belongs to, are those that the rules say. A
  marked queen's family is just those that the rules name, each with her closest tie.
- **An unreadable save** is only discarded after a yes in a dialog.

Every other rule is only tested. In particular, it's only tested that:

- Any other good change is accepted, including every restocking and every mark.
- A refusal gives the right reason. The proofs say only that a link outside the season is refused
  for that, that a hive which the season's check calls not alive wouldn't be, and that the check
  never speaks of a circle while a new queen has no living hive.
- Pallets are paired in order, a split gets the right stand, and a mark or an entry with a new date
  goes to the colony of its day. A mark or a tick is saved on the day that its field shows.
- A change to the entries leaves names and places alone, and a change to those or to the season's
  dates keeps the entries.
- What became of each blamed lot is found, and its finding is then suspect from the right day.
- The Temper list has each queen once, with the right hive, yard and days.
- The notices are right, Undo brings everything back, and nothing else loses an unreadable save.

The tests work in these ways:

- Random seasons are compared with a slow model that calls none of the rules. That covers which
  changes are accepted, a pallet's marks, moved deaths, findings that follow their lots, both
  traces, the list's order, the days for which each lane is lit, and that earlier builds' seasons
  still open, unless two of their names are now the same.
- Undo and Redo are compared with that model on the real page, through eleven random runs of edits
  with fixed seeds. Touches, typed dates and unreadable saves have random runs too. Touch is
  emulated, and hasn't been tried on a real phone.
- Examples alone cover Ancestry, the wording, search, folding, the forms, files, printing, two tabs'
  edits at once and the drawing's geometry.
- That the latest entries outlast a killed browser was only tried by hand.

## The code

The code is in `site/src`, and the styles are in `site/styles`.

- `rules` has the season, its traces and their claims, and `drawing` has the geometry. Neither has
  vars or views, and their tests are beside them. The longer proofs are in `rules/proofs`.
- `state` holds the page's vars, and `views` draws them. Every edit becomes a `Draft`, which
  `state/editing.stet` saves and `rules/notices.stet` puts into words.
- `tests` has the tests of the real page, with a file for each subject of the rules above.

Each colony has its own id, and a stand has that of its first. Takeovers are never saved. A season
works them out, and adds them to the `history` that comb is traced along. The spec functions and the
slow model in `rules/plain.tests` repeat the rules on purpose, so keep them apart from the code.

The page uses Stet's look, data table, panes, undo, icons, dialogs, toasts, tabs, menus, tooltips,
shortcuts, uploads and combobox. It leaves out `zoomable`, which scales both ways, where here only
the calendar stretches and the names stay put. It leaves out `tree_view`, which draws only the rows
near the screen, where each of these has to stay level with its lane in one tall drawing.
