// The traces. They're worked out afresh from the season, so they can't fall out of step with it.
import ../drawing/lighting { Lighting }
import ../rules/checklist
import ../rules/comb
import ../rules/family
import ../rules/inspection
import ../rules/pedigree
import ../rules/temper
import ./book
import ./days
import ./selecting

pub live marks = book.records.entries.filter(entry => book.lens_for(entry) == book.focus.lens)
pub live switched_on = @marks.filter(mark => not book.focus.switched_off.has(mark))

pub live outbreak = inspection.outbreak(book.current, @switched_on.filter_map(comb.finding_of))
pub live stops = checklist.stops(book.current, @outbreak)

live hot_queens = @switched_on.filter_map(mark => temper.marked_queen(book.current, mark))
live relatives = temper.relatives(book.current, @hot_queens)
pub live members = family.members(book.current, @relatives)

pub live ancestry = if selecting.colony is some(colony) {
  pedigree.of(book.current, colony, days.last_whole)
} else {
  none
}

pub live lit = match book.focus.lens {
  :foulbrood => lighting.of_outbreak(book.current, @outbreak)
  :temper => lighting.of_family(book.current, @relatives)
  :ancestry => @ancestry.map(it => lighting.of_pedigree(book.current, it)) else Lighting {}
}

pub live is_lit = not @lit.lanes.is_empty()
