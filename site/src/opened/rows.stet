// Reads the rows of the analyst's file, and finds the bad ones.
import csv
import unicode
import ../rules/reports { Report }
import ./cells { arrival_from, count_from, count_rule, name_from }

// `line` is where the row starts in the file. An empty figure has no report.
pub data FileRow {
  line: Int,
  district: Text,
  facility: Text,
  year: Int,
  month: MonthOfYear,
  report: Report?,
}

pub type MonthOfYear = Int where 1 <= it <= 12

pub data BadRow { key line: Int, reason: Text }

// Why a file wasn't opened. The bad rows are in the file's order.
pub data Refusal { reason: Text, bad_rows: List<BadRow> = [] }

type Fault { reason: Text }

// Fails unless every row is good.
pub fn rows_in(text: Str) -> List<FileRow> fails Refusal {
  var bad_rows = List<BadRow>()
  records = records_in(text, edit bad_rows)
  header = records.first() else fail Refusal { reason: "It has no header row.", bad_rows }
  if bad_rows.first() is some(broken) and broken.line < header.line {
    fail Refusal { reason: "Its header can’t be read.", bad_rows }
  }

  columns = Columns(header.cells)
  var rows = List<FileRow>(), first_lines = Map<(Text, Text, Int, Int), Int>()
  for record in records[1..] {
    {
      var row = columns.row_without_report(record)
      slot = (unicode.name_key(row.district), unicode.name_key(row.facility), row.year, row.month)
      first_line = first_lines.get_or_insert(slot, row.line)
      if first_line != row.line {
        fail Fault { reason: "This facility’s month was already given on line {first_line}." }
      }

      row.report = columns.report(record)
      rows.push(row)
    } catch fault {
      bad_rows.push(BadRow { line: record.line, reason: fault.reason })
    }
  }

  bad_rows.append(from_other_years(rows))
  if bad_rows.is_empty() { return rows }
  fail Refusal {
    reason: "It has {bad_rows.size.with_noun("bad row", "bad rows")}.",
    bad_rows: bad_rows.sorted_by(bad => bad.line),
  }
}

type Record { line: Int, cells: List<Text> }

// Goes on past a misplaced quote, so that every bad row is counted. A row that's all blank, which a
// spreadsheet often leaves, is skipped.
fn records_in(text: Str, edit bad_rows: List<BadRow>) -> List<Record> {
  tidy = csv.repair(text, ',', csv.Leniency { trim_around_quotes: true })
  lines = tidy.split('\n').list()
  var reader = csv.line_reader(','), records = List<Record>(), next = 0
  (reader.reread_after_error, reader.max_row_bytes) = (true, tidy.size + 1)
  loop {
    outcome = if reader.reread_next() is some(again) {
      again
    } else if next < lines.size {
      next += 1
      reader.add_line(lines[next - 1])
    } else if reader.is_mid_row() {
      reader.end()
    } else {
      return records
    }

    match outcome {
      :row => {
        trimmed: List<Text> = reader.row.map(cell => Text(unicode.trim(cell)))
        if trimmed.any(cell => cell != "") {
          records.push(Record { line: reader.line, cells: trimmed })
        }
      }
      :invalid(kind) =>
        bad_rows.push(BadRow { line: reader.line, reason: "It isn’t CSV: {kind.message()}." })
      :need_input => {}
    }
  }
}

// Where each column is, counting from 0, and how many there are.
type Columns {
  count: Int,
  district: Int,
  facility: Int,
  year: Int,
  month: Int,
  reported: Int,
  status: Int?,
}

fn Columns.new(header: [Text]) -> Columns fails Refusal {
  names = header.map(name => name.lower_ascii())
  absent = ["district", "facility", "year", "month", "reported"].filter(name => not names.has(name))
  if not absent.is_empty() {
    fail Refusal { reason: "Its header has no column named {absent.join(" or ")}." }
  }

  Columns {
    count: names.size,
    district: position(names, "district") else panic("it isn't absent"),
    facility: position(names, "facility") else panic("it isn't absent"),
    year: position(names, "year") else panic("it isn't absent"),
    month: position(names, "month") else panic("it isn't absent"),
    reported: position(names, "reported") else panic("it isn't absent"),
    status: position(names, "status"),
  }
}

fn position(names: [Text], name: Str) -> Int? fails Refusal {
  if names.count(other => other == name) > 1 {
    fail Refusal { reason: "Its header has more than one column named {name}." }
  }

  names.find_where(other => other == name)
}

fn Columns.row_without_report(self, record: Record) -> FileRow fails Fault {
  Record { line, cells: texts } = record

  // An extra cell is often the rest of a figure such as 1,600, which mustn't be read as 1.
  if texts.size != @count {
    advice = if texts.size > @count { " Put quotes round a cell that has a comma." } else { "" }
    found = texts.size.with_noun("cell", "cells")
    fail Fault { reason: "It has {found}, and the header has {@count}.{advice}" }
  }

  (district, facility) = (name_from(texts[@district]), name_from(texts[@facility]))
  if district == "" { fail Fault { reason: "The district has no name." } }
  if facility == "" { fail Fault { reason: "The facility has no name." } }
  year =
    texts[@year].bytes.parse_digits(10) else fail misfit("year", texts[@year], "a whole number")
  month = month_from(texts[@month]) else fail misfit("month", texts[@month], "from 1 to 12")
  FileRow { line, district, facility, year, month, report: none }
}

fn month_from(text: Str) -> MonthOfYear? { MonthOfYear.of(try text.bytes.parse_digits(10)) }

fn Columns.report(self, record: Record) -> Report? fails Fault {
  figure = record.cells[@reported]
  if figure == "" { return none }
  visits = count_from(figure) else fail misfit("figure", figure, count_rule)
  status = @status.map(at => record.cells[at]) else ""

  // A spreadsheet may have filled a blank with this zero. Any other figure was typed in late.
  if visits == 0 and status.lower_ascii() == "missing" {
    fail Fault {
      reason: "The figure is 0, but the status is “missing”. Empty the figure if the report is missing, or the status if the zero is real.",
    }
  }

  Report { visits, arrival: arrival_from(status) }
}

fn misfit(what: Str, text: Str, rule: Str) -> Fault {
  Fault { reason: "The {what} “{unicode.truncate(text, 24)}” isn’t {rule}." }
}

// Blames the rows that are outside the two consecutive years that have the most, if there are two.
fn from_other_years(rows: [FileRow]) -> List<BadRow> {
  var counts = Map<Int, Int>()
  for row in rows { counts.get_or_insert(row.year, 0) += 1 }

  second = counts.keys()
      .filter(year => counts.has(year - 1))
      .max_by(year => (counts[year - 1] + counts[year], year))
    else return []
  rows.filter(row => row.year != second - 1 and row.year != second).map(row => BadRow {
    line: row.line,
    reason: "The year {row.year} isn’t {second - 1} or {second}, and a file has just two years.",
  })
}
