// The panel for one colony's two ancestries.
import ../rules/pedigree { Pedigree }
import ../rules/queens { origin }
import ../rules/records { Entry, LinkKind }
import ../rules/words
import ../state/book
import ../state/tracing
import ./marks { HiveChip }
import ./symbols { Sign }

pub view AncestryPanel() {
  if tracing.ancestry is some(it) { <Lines of={it}/> } else { <Overview/> }
}

fn generation(back: Int) -> Text {
  match back {
    0 => "Queen"
    1 => "Mother"
    2 => "Grandmother"
    3 => "Great-grandmother"
    else => "{back} generations back"
  }
}

view Lines(of: Pedigree) {
  <h2>"Hive {words.name(book.current, of.colony)} on {words.date(book.records, of.day)}"</h2>
  <h3>"Its queen"</h3>
  <ol class="lineage tone-queen">
    for back, queen in of.queens key queen {
      entry = origin(book.current.cards[queen.colony], queen) else continue
      <li>
        <strong>{generation(back)}</strong>
        " in "
        <HiveChip colony={queen.colony}/> <Detail entry={entry}/>
      </li>
    }
  </ol>
  <h3>"Its comb"</h3>
  <ol class="lineage tone-comb">
    for link in of.comb key link {
      source = link.source() else continue
      <li><strong>"From "</strong> <HiveChip colony={source}/> <Detail entry={link}/></li>
    }
    if of.comb.is_empty() { <li>"All its own"</li> }
  </ol>
}

view Detail(entry: Entry) { <small>{words.dated_entry(book.current, entry)}</small> }

view Overview() {
  <p class="empty">"Select one colony to see where its queen and its comb came from."</p>
  <h3>"This season"</h3>
  <ul class="totals">
    <li>
      <Sign of={:stocked}/>
      "Colonies alive "
      <strong>"{book.current.cards.count(card => card.is_living())}"</strong>
    </li>
    for kind in LinkKind.all {
      count = book.records.entries.count(entry => entry.event is :link(other, _) and other == kind)
      <li><Sign of={:link(kind, 0)}/> "{kind.label} " <strong>"{count}"</strong></li>
    }
  </ul>
}
