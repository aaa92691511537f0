// Writes a report as plain text, without the marks that names have on the sheet.
part of report

// The verdict and the notes, with one on each line.
pub fn Report.findings(self) -> Text {
  direction.without_marks(([@verdict] + @notes).map(note => note.text).join("\n"))
}

fn table_text(table: Table) -> Text {
  rows = [table.columns.map(column => column.heading)] + table.rows.map(row => row.cells)
  body = unicode.format_table(rows, table.columns.map(column => column.align))
  direction.without_marks("{table.caption}\n{body}")
}

pub fn Report.plain_text(self) -> Text {
  // It ends with the counts and then the crossings, each on its own line.
  claim result.ends_with("\n" + ([@counts] + @crossings).join("\n") + "\n")

  tables = @tables.map(table_text).join("\n")
  wires = direction.without_marks(@basis.join("\n"))
  what_was_read = ([@counts] + @crossings).join("\n")
  "{@title}\n\n{@findings()}\n\n{tables}\n{wires}\n{what_was_read}\n"
}
