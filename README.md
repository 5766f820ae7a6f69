# Queen and Comb Lines

An editable diagram of a beekeeper's season. Each colony is a lane along a calendar, banded by yard.
Brown arcs move comb, and violet arcs pass on a queen's line. It traces foulbrood along the comb and
bad temper along the queens, and opens on an invented season of 324 colonies in eight yards.

It's a page with no server, written in Stet, whose pages are experimental. It has only been tried in
Chromium.

    stet run --watch                  # serves the page, and prints its address
    stet prove --thorough
    stet test --thorough --scripts    # needs Chromium

## Using it

- **Link.** Choose Split, Merge, Daughter queen or Borrowed brood, and drag from one lane to another.
  The link takes the day on which you drop it. A split finds an empty stand in the yard where it
  lands, or gets a new pallet. With a keyboard or a finger, use **Add a link**.
- **Mark.** Click a lane on a day, and record foulbrood, a bad temper, a new queen or a death. Click
  a link or a mark to change its date or delete it.
- **Trace.** *Disease* lights where the comb came from and went, and gives an inspection list by yard
  to tick off, print or download. *Temper* lists a marked queen's family. *Ancestry* shows both of a
  colony's lines. **Only traced** hides the rest.
- **By the pallet,** a drag pairs the living hives of two pallets in order, or requeens a pallet from
  one breeder. Click a pallet's name to mark or move all of it.
- **Search** for hives, pallets or yards, with commas between them. Click a yard's name to fold it.

The season is saved in the browser. The **Season** menu downloads it, opens one or starts an empty
one, and `?` lists the shortcuts. A pallet or a yard can't be deleted, except by Undo.

## Where the brief was silent

- **How long has a marked colony been infected?** Nobody knows, so at first all of its own comb is
  suspect, for its whole life. Edit the finding to blame one lot of frames, or to give a date, and
  what came or went before then is dropped.
- **A day has no order.** Comb that left on the day that suspect frames arrived is followed. A colony
  is alive on its first day and its last.
- **A source isn't taken to be infected.** It's listed for inspection, but what it gave to others is
  only traced once it's marked too. If it was merged away, the hive that has its comb is listed.
- **A queen isn't her hive.** A colony may later be given its old queen's granddaughter. So a circle
  can only be made by links that all fall on one day, and that's what is refused.
- **Queens stay put.** The half of a split that keeps the old queen keeps the hive's number. The
  other half raises her daughter, unless it's given a queen that day. A merge keeps the receiver's.
- **A temper belongs to the queen who was there that morning,** even if she's replaced the same day.
  It's traced to her mother, sisters and descendants, but not to nieces.
- **A clean inspection counts** from the day of the finding, or of the last suspect frames to arrive
  if that's later. It ticks off one hive, and doesn't shorten the trace.

## The rules, and how they're kept

Proved, in `site/src/rules`, for calls that return:

- No link takes from a colony that wasn't alive that day, and no queen is her own ancestor. Every
  change, file and saved season is checked, and it's proved that none that breaks either rule gets
  through. Working out who a queen's mother is, and that good links are accepted, are only tested.
- A refused change to the entries leaves the season as it was. An accepted one adds and removes just
  the entries that it was given.
- Comb that left a colony before any suspect frames reached it is never implicated. For the marked
  colony itself, that goes by the day from which it's suspect, if one is given.
- Frames that reached a source after it gave its comb away, or that moved after the finding, are
  never blamed as where the disease came from.
- Every link in a foulbrood trace moved comb, and is joined to the marked colony by links in order of
  date. No comb that could have carried the disease onward is missed. That every source is found is
  tested against the onward trace.
- Every colony that a foulbrood trace reaches is on the inspection list, once. Its yard, its reasons
  and whether it's still due are only tested.
- A queen counts as a marked queen's kin just if she's that queen, or her mother, sister or
  descendant. Gathering those into a list, and naming each tie, are only tested.

Also only tested: that Undo restores links and traces together (traces are never stored, but worked
out from the entries), what a drag or a pallet's drag means, saving, and all that's drawn.

## The code

In `site/src`, `rules` has the season and its traces, and `drawing` has the geometry. Neither has
vars or views. `state` holds the page's vars and `views` draws them. The styles are in `site/styles`.

The page uses Stet's look, data table, panes, undo, icons, dialogs, toasts, tabs, menus, tooltips,
shortcuts, uploads and combobox. It leaves out `zoomable`, which scales both ways, where here only
the calendar stretches and the names stay put. It leaves out `tree_view`, which draws only the rows
near the screen, where each of these has to stay level with its lane in one tall drawing.
