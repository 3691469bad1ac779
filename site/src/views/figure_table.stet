import fields { Fields }
import extra/data_table { Column }

// A table of findings. It draws every row, and not just those in view, so that all are printed.
// `content` draws a cell, given its row, its field and its text.
pub view FigureTable<T: Fields + Owned + Copy>(
  label: Str,
  rows: List<T>,
  id_of: fn(T) -> Text,
  columns: [Column],
  content: view(T, Text, Text) = view(_record, _field, text) { {text} },
  ...div,
) {
  live table = data_table.table(rows, id_of, columns, is_paged: false)

  <div class="figures">
    <data_table.Table table={@table} label={label} cards={false} ...>
      view body() {
        for index, row in @table.page key row.id {
          <data_table.TableRow table={@table} index={index} row={row}>
            view cell(record, field) { content(record, field, @table.cell_text(record, field)) }
          </data_table.TableRow>
        }
      }
    </data_table.Table>
  </div>
}
