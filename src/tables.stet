// Draws a report's table on the sheet.
import markup
import ./report { Table }
import ./svg { Anchor, Place }

const text_size = 3.1
const caption_size = 3.4
const row_height = 4.8
const padding = 3.0

fn column_widths(table: Table) -> List<F64> {
  var widths = table.columns.map(column => svg.text_width(column.heading, text_size))
  for row in table.rows {
    for index, cell in row.cells {
      widths[index] = max(widths[index], svg.text_width(cell, text_size))
    }
  }

  widths.map(each => each + 2.0 * padding)
}

pub fn width(table: Table) -> F64 {
  max(column_widths(table).sum(), svg.text_width(table.caption, caption_size))
}

// The caption and the headings take a row each.
pub fn height(table: Table) -> F64 { row_height * F64(table.rows.size + 2) }

fn draw_cells(table: Table, widths: [F64], cells: [Text], class: Str, corner: Place) -> List<Html> {
  var shapes = List<Html>(), left = corner.0
  for index, cell in cells {
    (x, anchor) = match table.columns[index].align {
      :left => (left + padding, Anchor.start)
      :right => (left + widths[index] - padding, Anchor.end)
    }

    if not cell.is_empty() {
      shapes.push(svg.text(class, (x, corner.1 + row_height - 1.3), text_size, cell, anchor))
    }

    left += widths[index]
  }

  shapes
}

pub fn draw(table: Table, corner: Place) -> List<Html> {
  (left, top) = corner
  widths = column_widths(table)
  across = widths.sum()
  headings = table.columns.map(column => column.heading)
  var shapes: List<Html> = [svg.text("strong", (left, top + 3.0), caption_size, table.caption)]
  shapes += draw_cells(table, widths, headings, "faint", (left, top + row_height))

  body = top + 2.0 * row_height
  shapes.push(svg.line("rule", [(left, body), (left + across, body)]))
  for index, row in table.rows {
    row_corner = (left, body + row_height * F64(index))
    if index % 2 == 1 {
      shapes.push(svg.box("stripe", row_corner, across, row_height))
    }

    shapes += draw_cells(table, widths, row.cells, row.tone.name, row_corner)
  }

  shapes
}
