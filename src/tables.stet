// Measures, arranges and draws a report's tables on the sheet.
import markup
import ./report_tables { Table }
import ./svg { Anchor, Place }

const text_size = 3.1
const caption_size = 3.4
const row_height = 4.8
const padding = 3.0

// Between one table and the next.
const space_across = 14.0
const space_down = 6.0

fn column_widths(table: Table) -> List<F64> {
  var widths = table.columns.map(column => svg.text_width(column.heading, text_size))
  for row in table.rows {
    for index, cell in row.cells {
      widths[index] = max(widths[index], svg.text_width(cell, text_size))
    }
  }

  widths.map(each => each + 2.0 * padding)
}

fn width(table: Table) -> F64 {
  max(column_widths(table).sum(), svg.text_width(table.caption, caption_size))
}

// The caption and the headings take a row each.
fn height(table: Table) -> F64 { row_height * F64(table.rows.size + 2) }

// The table of spans is about as long as the others together, so those share a stack beside it.
fn stacks(tables: [Table]) -> [[Table]; 2] { [tables[..1], tables[1..]] }

fn stack_width(stack: [Table]) -> F64 {
  var widest = 0.0
  for table in stack { widest = max(widest, width(table)) }
  widest
}

pub fn total_width(tables: [Table]) -> F64 {
  stacks(tables).sum(stack => stack_width(stack) + space_across) - space_across
}

// Returns each table's top left corner, and where the lowest one ends.
pub fn arrange(tables: [Table], corner: Place) -> (List<Place>, F64) {
  var corners = List<Place>(), left = corner.0, bottom = corner.1
  for stack in stacks(tables) {
    var y = corner.1
    for table in stack {
      corners.push((left, y))
      bottom = max(bottom, y + height(table))
      y += height(table) + space_down
    }

    left += stack_width(stack) + space_across
  }

  (corners, bottom)
}

fn draw_cells(table: Table, widths: [F64], cells: [Text], class: Str, corner: Place) -> List<Html> {
  var shapes = List<Html>(), left = corner.0
  for index, cell in cells {
    (x, anchor) = match table.columns[index].align {
      :left => (left + padding, Anchor.start)
      :right => (left + widths[index] - padding, Anchor.end)
    }

    if not cell.is_empty() {
      shapes.push(svg.text(class, (x, corner.1 + row_height - 1.3), text_size, cell, anchor))
    }

    left += widths[index]
  }

  shapes
}

pub fn draw(table: Table, corner: Place) -> List<Html> {
  (left, top) = corner
  widths = column_widths(table)
  across = widths.sum()
  headings = table.columns.map(column => column.heading)
  var shapes: List<Html> = [svg.text("strong", (left, top + 3.0), caption_size, table.caption)]
  shapes += draw_cells(table, widths, headings, "faint", (left, top + row_height))

  body = top + 2.0 * row_height
  shapes.push(svg.line("rule", [(left, body), (left + across, body)]))
  for index, row in table.rows {
    row_corner = (left, body + row_height * F64(index))
    if index % 2 == 1 {
      shapes.push(svg.box("stripe", row_corner, across, row_height))
    }

    shapes += draw_cells(table, widths, row.cells, row.tone.name, row_corner)
  }

  shapes
}
