// Reads a CSV file's rows by their columns' names, and says which line is bad.
import csv
import io
import ./bad_input { BadInput }

// What's wrong with a row. `each_row` adds the file and the line.
pub data BadRow { message: Text }

pub fn each_row<T: csv.Csv + Owned>(file: Path, take input: io.Reader, handle: fn(T) fails BadRow) {
  var rows = csv.named_line_reader(',')
  input.each_line(line => {
    match rows.add_line(line) {
      :row => {
        row = rows.decode<T>() catch e { fail bad_line(file, rows.line, cell_problem(e)) }
        handle(row) catch e { fail bad_line(file, rows.line, e.message) }
      }
      :need_input => {}
      :invalid(kind) => fail bad_line(file, rows.error_line(), kind.message().text())
    }
  })

  if rows.end() is :invalid(kind) {
    fail bad_line(file, rows.error_line(), kind.message().text())
  }

  // A file that's empty, or whose only row was taken for its header, has had no row to check.
  for column in csv.column_names<T>() {
    if not rows.names.has(column) {
      fail BadInput { message: "{file}: the header has no column named {column}" }
    }
  }
}

fn bad_line(file: Path, line: Int, message: Str) -> BadInput {
  BadInput { message: "{file}: line {line}: {message}" }
}

fn cell_problem(error: csv.RecordError) -> Text {
  hint = if error.hint.is_empty() { "" } else { " ({error.hint})" }
  "{error.column}: {error.message.text()}{hint}"
}
