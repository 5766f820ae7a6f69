// The panel for bad temper: the marked queens, and their families by yard.
import extra/data_table
import ../rules/family { Member }
import ../state/tracing
import ./marks { HiveChip, Marks, Swatch }

pub view TemperPanel() {
  <Marks/>
  if tracing.marks.is_empty() {
    <p class="empty">"No colony is marked as bad-tempered. To trace one, select it and mark it."</p>
  } else if tracing.members.is_empty() {
    <p class="empty">"Tick a mark to trace it."</p>
  } else {
    <ul class="swatches">
      <Swatch tone={:hot}>"The marked queen"</Swatch>
      <Swatch tone={:kin}>"Her mother, sisters and descendants"</Swatch>
    </ul>
    <FamilyList/>
  }
}

const columns = [
  data_table.column("yard", "Yard", hidden: true),
  data_table.column("hive", "Hive", sortable: false, width: 78, cell_class: "wrap"),
  data_table.column("tie", "Queen", sortable: false, cell_class: "wrap"),
  data_table.column("reign", "Laying", sortable: false, width: 108, cell_class: "wrap"),
]

view FamilyList() {
  live table = data_table.table(tracing.members, member => member.id, columns, is_paged: false)
  live laying = tracing.members.count(member => member.is_laying)

  <header>
    <hgroup>
      <h2>"Queens to watch"</h2>
      <p class="tally">
        "{@laying} of {tracing.members.size.with_noun("queen", "queens")} still laying"
      </p>
    </hgroup>
  </header>
  <data_table.GroupedTable
    table={@table}
    label="Queens to watch"
    group_by="yard"
    cards={false}
    class="by-yard"
  >
    view cell(member, field) { <Cell member={member} field={field}/> }
  </data_table.GroupedTable>
}

view Cell(member: Member, field: Str) {
  if field == "hive" {
    <HiveChip colony={member.colony}/>
    <small>" {member.pallet}"</small>
  } else {
    <span class.muted={not member.is_laying}>
      {if field == "tie" { member.tie } else { member.reign }}
    </span>
  }
}
