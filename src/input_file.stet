// Reads the rows of the user's two CSV files, and says on which line one is wrong.
import csv

// A mistake in one of the user's files.
pub data BadInput { message: Text }

// Passes on each row of a CSV file, with its line number.
pub fn each_row<T: csv.Csv + Owned>(text: Str, handle: fn(Size, T) fails BadInput) {
  {
    var reader = csv.named_reader(text, ',')
    while reader.next() {
      handle(reader.line, reader.decode<T>(csv.RecordOptions { trim_cells: true }))
    }
  } catch failure {
    match failure {
      csv.ParseError(e) => fail BadInput { message: "line {e.line}: {e.kind.message()}" }
      csv.RecordError(e) => fail BadInput { message: "line {e.line}: {e.column}: {e.message}" }
      BadInput(e) => fail e
    }
  }
}
