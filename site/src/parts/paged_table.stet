// A table for a list inside a preview, which has pages only if it needs them.
import fields
import extra/data_table { Column }

// `cell` is given a row, a column's field and that cell's plain text. With no rows it draws
// nothing, but keeps the order that was chosen for when there are some again.
pub view PagedTable<T: fields.Fields + Owned + Copy>(
  rows: List<T>,
  id_of: fn(T) -> Text,
  columns: [Column],
  label: Str,
  default_sort: Str = "",
  cards: Bool = true,
  cell: view(T, Text, Text) = view(_, _, text) { {text} },
  ...data_table.Table,
) {
  live table = data_table.table(rows, id_of, columns, default_sort: default_sort)

  if rows.is_empty() { return }
  <data_table.Table table={@table} label={label} cards={cards} ...>
    view cell(row, field) { cell(row, field, @table.cell_text(row, field)) }
  </data_table.Table>
  if @table.page_count > 1 { <data_table.Footer table={@table}/> }
}
