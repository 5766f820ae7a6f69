// The traces. They're worked out afresh from the season, so they can't fall out of step with it.
import ../drawing/lighting
import ../rules/checklist
import ../rules/comb
import ../rules/inspection
import ./book

pub live marks = book.records.entries.filter(entry => entry.event is :foulbrood(_))
live followed = @marks.filter(mark => not book.focus.muted.has(mark))

pub live outbreak = inspection.outbreak(book.current, @followed.filter_map(comb.finding_of))
pub live stops = checklist.stops(book.current, @outbreak)

pub live lit = lighting.of_outbreak(book.current, @outbreak)
pub live is_lit = not @lit.lanes.is_empty()
