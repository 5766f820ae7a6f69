// The shapes of lanes and links.
import ../rules/cards { Card }
import ../rules/records { Entry, LinkKind, Records, YardId }
import ./layout { Layout, Scale }

pub data Stretch { left: F64, right: F64 }

// A colony's life, or none for an empty stand.
pub fn life(card: Card, scale: Scale) -> Stretch? {
  start = try card.start()
  Stretch { left: scale.x(start.day), right: scale.x(card.end()?.day else scale.calendar.last) }
}

// The marks that still show when the yard is folded.
pub fn warnings_in(records: Records, yard: YardId) -> List<Entry> {
  records.entries.filter(
    entry => records.yard_of(entry.colony) == yard and entry.event is :foulbrood(_) | :bad_temper
  )
}

// A link's line, which leaves one lane and returns to the same day on another. If only one of its
// colonies is in the diagram, just that end is drawn. A `far` one crosses between yards.
pub type Reach = near | far | outgoing | incoming
pub data Arc { key entry: Entry, kind: LinkKind, x: F64, from_y: Int, to_y: Int, reach: Reach }

pub fn arcs(records: Records, entries: [Entry], placed: Layout, scale: Scale) -> List<Arc> {
  entries.filter_map(entry => {
    :link(kind, from) = entry.event else return none
    (from_y, to_y, reach) = match (placed.anchors.get(from), placed.anchors.get(entry.colony)) {
      (some(a), some(b)) if a == b => return none
      (some(a), some(b)) if records.yard_of(from) == records.yard_of(entry.colony) =>
        (a, b, Reach.near)
      (some(a), some(b)) => (a, b, Reach.far)
      (some(a), none) => (a, a, Reach.outgoing)
      (none, some(b)) => (b, b, Reach.incoming)
      (none, none) => return none
    }

    some(Arc { entry, kind, x: scale.x(entry.day), from_y, to_y, reach })
  })
}

// Comb bows to the left and queens to the right, so that one day's work doesn't overlap.
fn Arc.side(self) -> F64 {
  if @kind.moves_comb { -1.0 } else { 1.0 }
}

pub fn Arc.path(self) -> Text {
  drop = F64(@to_y - @from_y)
  bow = (@x + @side() * min(6.0 + 1.7 * drop.abs().sqrt(), 44.0)).round()
  "M{@x} {@from_y}C{bow} {@from_y} {bow} {@to_y} {@x} {@to_y}"
}

pub fn Arc.arrowhead(self) -> Text { "M{@x - @side()} {@to_y}l{@side() * 6.5} -3.5v7z" }
