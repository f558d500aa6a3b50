// A ruled table on the return. It has all of its rows at once, so that they're all printed.
import fields
import extra/data_table { Column, Query }

pub view Schedule<T: fields.Fields + Owned + Copy>(
  label: Str,
  rows: List<T>,
  id_of: fn(T) -> Text,
  columns: [Column],
  draw: view(T, Text, Text) = view(_, _, text) { {text} },
) {
  live query = Query { page_size: max(rows.size, 1) }
  live table = data_table.table(rows, id_of, columns, @query)

  if rows.is_empty() {
    <p class="nil typed">"Nil."</p>
  } else {
    <data_table.Table table={@table} label={label} class="schedule">
      view cell(row, field) { draw(row, field, @table.cell_text(row, field)) }
    </data_table.Table>
  }
}

// A return's rows are numbered, so they stay in their order.
pub fn column(
  field: Str,
  label: Str,
  numeric: Bool = false,
  cell_class: HtmlName? = none,
) -> Column {
  data_table.column(field, label, sortable: false, numeric: numeric, cell_class: cell_class)
}
