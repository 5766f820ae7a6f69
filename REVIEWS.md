# Reviews

## 8 Jan 2027, at 7a7f3d9

I drove the built page in Chromium, and found three bugs. No proved rule failed.

These were right:

- The listed hives, the due ones and the temper's family in 120 random seasons with restocked stands,
  against a model of my own.
- Restocking twice, edits in two tabs, shortcuts pressed in fields and dialogs, and scrolling during
  a drag.
- Odd names on screen and in the download, a file cut short, and replacing a season and getting it
  back by its file and by Undo.
- Size. With 1,000 hives, 8,000 entries and 80 findings, the page opened in 4 s and a change took
  about 2 s at most. A list with 725 due hives showed them all.

I didn't try touch, paper, full storage, an unreadable save or a killed browser.

Each case below starts afresh. The season runs from 1 Jan to 10 Apr. Hives 100 to 103 are pallet P1
in Home, and 104 to 107 are P2 in Ridge, all stocked on 1 Jan. Stands 108 to 111 are empty.

### Bugs, worst first

1. **Correcting the date of blamed frames drops them from the trace, without a word.**
   - *Input:* 108 is split from 100 on 18 Jan, 101 lends brood to 100 on 21 Jan, and foulbrood is
     found in 100 on 20 Feb. Edit the finding, and blame "Brood from 101 into 100, 21 Jan". Then
     change that loan's date to 15 Jan.
   - *Right:* 101 is still due as the source, and 108 is due too, since it left three days after
     those frames came. Failing that, the page refuses or warns. README.md offers "to blame one lot
     of frames" as well as "to give a date", and SPEC.md has the trace show where the comb came from.
   - *Seen:* no notice. The finding stays "suspect since 21 Jan", 101 drops off the list, and it says
     "Nothing left to inspect". 108 is under "Left before the suspect frames arrived", "3 days
     before". Blaming a takeover and then dating the restocking earlier loses its sources too.
2. **A mark is saved on a day that wasn't given, if "Day to record" is impossible or half typed.**
   - *Input:* click 100's lane on 21 Jan. Type 02 and 31 over the month and the day, so that the
     field shows 31 Feb, and click "Inspected clean" or "Foulbrood".
   - *Right:* it's refused, changing nothing, as a tick with such a date is. These days decide which
     inspections count.
   - *Seen:* the page says that the date is invalid, but also saves the mark on 3 Feb, and says that
     too. With the month erased instead, it saves it on 21 Jan.
3. **One hive that can't have a mark stops it for the whole pallet.**
   - *Input:* 101 gets a daughter of 104 on 21 Jan, or is superseded that day. Click P1, and record
     "Bought queen" on 21 Jan.
   - *Right:* 100, 102 and 103 get it. README.md says "A mark passes over hives that can't have it,
     or already do."
   - *Seen:* "Refused. 101 already gets a new queen on 21 Jan.", and no hive is marked. "Died out"
     for P1 on 21 Jan is refused in the same way if 101 was merged away that day, died on 31 Jan, or
     was marked bad-tempered on 31 Jan.

### For the owner to decide

The first three follow README.md's rules, but can leave records that don't match the yard.

1. **Should foulbrood that's found on the day of a death move back with it?** Finding the dead-out,
   seeing foulbrood and restocking can be one visit, and neither order records it well.
   - *Foulbrood first:* 100 dies on 31 Jan and is marked that day. Restocking it alone is refused,
     with the reason. But stocking P1 passes over it, and a pallet's splits go to a new pallet, and
     neither says that 100 was passed over. No bees on its comb are then listed.
   - *Restocking first:* 108 is split from 100 on 16 Jan. 100 dies, is stocked and is then marked,
     all on 31 Jan. The finding goes to the new colony, so old 100 is only a source and 108 isn't
     listed. "Comb destroyed" on 31 Jan is refused by then, too.
2. **Should a hive that's found dead still give a split by the pallet that day?** 102 and 103 die on
   31 Jan. By the pallet, drag a split from 100 onto 102 that day, to refill them from their
   neighbors. The page makes four splits on a new pallet, two of them from the dead hives, and
   restocks nothing. With the deaths on 30 Jan, it makes the two splits that were meant. The ticket
   says that "the bees were dead before I came".
3. **Should a pallet's merge pair a living hive with one that's found dead that day?** 104 dies on
   31 Jan, and P1 is merged into P2 that day. 100 goes into 104, and so ends in a dead-out, and the
   page doesn't mention the death.
4. **Should Undo and Redo warn of a takeover?** Undoing "Comb destroyed" puts the next colony back on
   comb that had foulbrood, and the notice only says what was undone. README.md says that any change
   that makes a takeover says so.
5. **Are 200 steps of Undo enough?** After 200 more changes, a season that was replaced can't be
   brought back, though the page said that it could.
