# Reviews

Each review describes the page as it was then. Five of their six bugs have since been fixed. The
owner accepted the sixth, about Undo after opening a matching file, and README.md gives it under
*Known limits*, along with most of the questions here.

## 8 Jan 2027, at 7a7f3d9

I drove the built page in Chromium, and found three bugs. No proved rule failed.

These were right:

- The listed hives, the due ones and the temper's family in 120 random seasons with restocked stands,
  against a model of my own.
- Restocking twice, edits in two tabs, shortcuts pressed in fields and dialogs, and scrolling during
  a drag.
- Odd names on screen and in the download, a file cut short, and replacing a season and getting it
  back by its file and by Undo.
- Size. With 1,000 hives, 8,000 entries and 80 findings, the page opened in 4 s and a change took
  about 2 s at most. A list with 725 due hives showed them all.

I didn't try touch, paper, full storage, an unreadable save or a killed browser.

Each case below starts afresh. The season runs from 1 Jan to 10 Apr. Hives 100 to 103 are pallet P1
in Home, and 104 to 107 are P2 in Ridge, all stocked on 1 Jan. Stands 108 to 111 are empty.

### Bugs, worst first

1. **Correcting the date of blamed frames drops them from the trace, without a word.**
   - *Input:* 108 is split from 100 on 18 Jan, 101 lends brood to 100 on 21 Jan, and foulbrood is
     found in 100 on 20 Feb. Edit the finding, and blame "Brood from 101 into 100, 21 Jan". Then
     change that loan's date to 15 Jan.
   - *Right:* 101 is still due as the source, and 108 is due too, since it left three days after
     those frames came. Failing that, the page refuses or warns. README.md offers "to blame one lot
     of frames" as well as "to give a date", and SPEC.md has the trace show where the comb came from.
   - *Seen:* no notice. The finding stays "suspect since 21 Jan", 101 drops off the list, and it says
     "Nothing left to inspect". 108 is under "Left before the suspect frames arrived", "3 days
     before". Blaming a takeover and then dating the restocking earlier loses its sources too.
2. **A mark is saved on a day that wasn't given, if "Day to record" is impossible or half typed.**
   - *Input:* click 100's lane on 21 Jan. Type 02 and 31 over the month and the day, so that the
     field shows 31 Feb, and click "Inspected clean" or "Foulbrood".
   - *Right:* it's refused, changing nothing, as a tick with such a date is. These days decide which
     inspections count.
   - *Seen:* the page says that the date is invalid, but also saves the mark on 3 Feb, and says that
     too. With the month erased instead, it saves it on 21 Jan.
3. **One hive that can't have a mark stops it for the whole pallet.**
   - *Input:* 101 gets a daughter of 104 on 21 Jan, or is superseded that day. Click P1, and record
     "Bought queen" on 21 Jan.
   - *Right:* 100, 102 and 103 get it. README.md says "A mark passes over hives that can't have it,
     or already do."
   - *Seen:* "Refused. 101 already gets a new queen on 21 Jan.", and no hive is marked. "Died out"
     for P1 on 21 Jan is refused in the same way if 101 was merged away that day, died on 31 Jan, or
     was marked bad-tempered on 31 Jan.

### For the owner to decide

The first three follow README.md's rules, but can leave records that don't match the yard.

1. **Should foulbrood that's found on the day of a death move back with it?** Finding the dead-out,
   seeing foulbrood and restocking can be one visit, and neither order records it well.
   - *Foulbrood first:* 100 dies on 31 Jan and is marked that day. Restocking it alone is refused,
     with the reason. But stocking P1 passes over it, and a pallet's splits go to a new pallet, and
     neither says that 100 was passed over. No bees on its comb are then listed.
   - *Restocking first:* 108 is split from 100 on 16 Jan. 100 dies, is stocked and is then marked,
     all on 31 Jan. The finding goes to the new colony, so old 100 is only a source and 108 isn't
     listed. "Comb destroyed" on 31 Jan is refused by then, too.
2. **Should a hive that's found dead still give a split by the pallet that day?** 102 and 103 die on
   31 Jan. By the pallet, drag a split from 100 onto 102 that day, to refill them from their
   neighbors. The page makes four splits on a new pallet, two of them from the dead hives, and
   restocks nothing. With the deaths on 30 Jan, it makes the two splits that were meant. The ticket
   says that "the bees were dead before I came".
3. **Should a pallet's merge pair a living hive with one that's found dead that day?** 104 dies on
   31 Jan, and P1 is merged into P2 that day. 100 goes into 104, and so ends in a dead-out, and the
   page doesn't mention the death.
4. **Should Undo and Redo warn of a takeover?** Undoing "Comb destroyed" puts the next colony back on
   comb that had foulbrood, and the notice only says what was undone. README.md says that any change
   that makes a takeover says so.
5. **Are 200 steps of Undo enough?** After 200 more changes, a season that was replaced can't be
   brought back, though the page said that it could.

## 8 Jan 2027, at 72c6814

This second review looked where the first didn't. I drove the built page in Chromium, and found three
more bugs. No proved rule failed. The code hasn't changed, so the first three still stand.

These were right:

- Ancestry, and the Temper list's hives, ties and days, against a model of my own in 30 seasons. Each
  was made on the page by 110 random steps, with new dates, deletions, Undo and replaced seasons.
  Nothing crashed.
- Full storage and blocked storage, which both say that they can't save. A save that was cut short
  stayed on offer through an edit and a reload, until it was discarded.
- A killed browser, ten times. Once it lost an Undo from the instant before the kill, and nothing else.
- A tab that was frozen, or came back by Back, after another had saved.
- A list of three pages, printed to PDF in light and dark mode.
- Dates and counts that were typed badly in the entry editor, "Add a link" and "Add pallets", letters
  typed in menus, and a drag while zoomed and scrolled.
- A Temper list of 1,197 queens, which showed them all. With that tab open, a change took about 1 s
  with 600 hives and 60 bad tempers, but 11 s with 1,000 hives and 150.

Touch was emulated. I didn't try a real phone, a screen reader or another browser.

Each case starts afresh, from the same season as in the first review.

### Bugs, worst first

1. **A tap that slips a little records a split or a merge.**
   - *Input:* on a touch screen 390 pixels wide, tap the middle of 100's lane on 31 Jan, and let the
     finger slip down 8 to 15 pixels before it lifts. Chromium still counts that as a click.
   - *Right:* 100 is selected, or nothing happens. README.md says that a click on a lane is for
     marking it, and that a finger makes links by "Add a link".
   - *Seen:* "112 split from 100, 31 Jan" is saved, on a new pallet. With Merge chosen, 100 is merged
     into 101, and so ends. There's no notice, though the strip below shows the new link. A swipe of
     17 pixels or more makes nothing.
2. **A finding whose frames were blamed is recorded a second time, which overrides the blame.**
   - *Input:* 108 is split from 100 on 18 Jan, 101 lends brood to 100 on 21 Jan, and foulbrood is
     found in 100 on 20 Feb. Blame "Brood from 101 into 100, 21 Jan". Then click P1, and record
     "Foulbrood" on 20 Feb.
   - *Right:* 100 is passed over, as it is if nothing was blamed. README.md says "A mark passes over
     hives that can't have it, or already do." 108 left before the suspect frames came, and stays off
     the list.
   - *Seen:* 100 has two findings that day, and its row says "Found 20 Feb. Found 20 Feb." The second
     makes all of its comb suspect, so 108 goes from "Left in time" to due. Marking 100 alone does the
     same, where without the blame it's refused as already recorded.
3. **After opening a file that matches the open season, Undo takes back the last real entry.**
   - *Input:* mark 100 with foulbrood on 20 Feb, download the season, and open that file. The page
     says "Opened a file. Undo brings back what was here before." Click Undo.
   - *Right:* the season is as it was before the file was opened, with the finding, or else the page
     doesn't promise that.
   - *Seen:* the finding is removed, and that's saved. The page does say what it undid, and Redo
     brings it back.

### For the owner to decide

The first two follow README.md's rules.

1. **Should restocking warn that the dead-out's comb is under suspicion?** 101 lends brood to 100 on
   6 Jan, 100 dies on 21 Jan, and foulbrood is found in 101 on 26 Jan. The list says "Dead-out: check
   the comb". A split from 104 onto 100 on 31 Jan only says that it takes over the comb, just as it
   does for clean comb. The new colony is then listed, but by then the bees are in.
2. **Should a split of a merged source's comb be listed?** 101 lends brood to 100 on 6 Jan, and is
   merged into 104 on 11 Jan. 108 is split from 104 on 16 Jan, and 104 is merged into 105 on 21 Jan.
   Foulbrood is found in 100 on 20 Feb. Only 105 is due for 101's comb, though some may be in 108. A
   source's gifts are traced once it's marked, but a clean 105 gives no cause to mark it.
3. **Do any of your tags run to eight characters?** With "2026-100" to "2026-111", every lane in the
   diagram is named "2026…". Pointing at a name doesn't show the rest, and zooming only stretches the
   calendar.
