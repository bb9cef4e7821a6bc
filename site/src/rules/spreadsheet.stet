// The figures as a CSV file. A missing report is an empty cell, and estimates have their own
// column.
import csv
import ./calendar { Period }
import ./figures { Figure, Reading }

pub fn to_csv(figures: [Figure], period: Period) -> Text {
  var sheet = csv.Writer.for_people(',')
  sheet.write_row([
    "district", "facility", "year", "month", "status", "reported", "estimate", "usual",
  ])
  for figure in figures {
    sheet.write_row([
      figure.facility.district.name,
      figure.facility.name,
      "{period.year_of(figure.month)}",
      "{figure.month % 12 + 1}",
      status(figure.reading),
      number_or_blank(figure.reported()),
      number_or_blank(figure.estimate()),
      "{figure.usual}",
    ])
  }

  // Without a byte-order mark, Excel garbles a name that isn't ASCII.
  text = sheet.take_text()
  if text.bytes.all(byte => byte < 128) { text } else { "\u{feff}{text}" }
}

fn number_or_blank(number: Int?) -> Text { number.map(known => "{known}") else "" }

table status(reading: Reading) -> Str {
  :usable(_, :on_time)  => "on time"
  :usable(_, :late)     => "late"
  :usable(_, :by_phone) => "by phone"
  :doubted(_, _)        => "likely typing error"
  :missing(_)           => "missing"
}
