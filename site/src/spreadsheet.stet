// The CSV files that programmers download.
import browser
import csv
import locale

// Without this, Excel garbles accents.
const byte_order_mark = "\u{feff}"

// Each row begins with a title and an artist.
pub fn songs_sheet(file_name: Str, headings: [Text], rows: [List<Text>]) -> File {
  // Where the comma is the decimal mark, as in France, spreadsheets expect semicolons.
  separator: csv.Separator = if locale.decimal_mark() == "," { ';' } else { ',' }
  var sheet = csv.Writer.for_people(separator, [:words, :words])
  sheet.write_row(headings)
  for row in rows { sheet.write_row(row) }
  File([byte_order_mark, sheet.take_text()], file_name)
}
