// What the page's tables share.
import fields
import extra/data_table { Column }
import ../rules/stations { Station }

pub const rows_to_a_page = 10

// The columns of a StopTable.
pub fn stop_columns(field: Str, label: Str) -> List<Column> {
  [data_table.column(field, label, sortable: false)]
    + Station.all.map(it => data_table.column(it.name, it.title, sortable: false, has_data: false))
}

// A table for the planner, with a heading for each row and then a column for each stop.
pub view StopTable<T: fields.Fields + Owned + Copy>(
  table: data_table.table<T>,
  label: Str,
  heading: view(T),
  at: view(T, Station),
) {
  <div class="stops">
    <data_table.Table table={table} label={label} cards={false}>
      view cell(it, field) {
        if Station.from_name(field) is some(station) { at(it, station) } else { heading(it) }
      }
    </data_table.Table>
  </div>
}
