// A slow, plain way to work out what the page should show, straight from the reports. It shares no
// calculation with the rules.
import ./invented/world { invent }
import ./rules/assess { Entry }
import ./rules/places { District, Facility }

// One facility's 24 months.
pub data History { facility: Facility, usual: Int, sent: List<Int?> }

pub fn histories(district: District? = none) -> List<History> {
  entries = invent(1).entries(0, [])
  everyone = List.filled_by(entries.size / 24, i => history_of(entries[i * 24..i * 24 + 24]))
  everyone.filter(history => district is none or district == history.facility.district)
}

fn history_of(entries: [Entry]) -> History {
  sent: List<Int?> = entries.map(entry => entry.report.map(report => Int(report.visits)))
  usual = middle(sent[..12].filter_map(visits => visits).filter(visits => visits > 0))
  History { facility: entries[0].facility, usual, sent }
}

fn middle(numbers: [Int]) -> Int {
  sorted = numbers.sorted()
  half = sorted.size / 2
  if sorted.size % 2 == 1 { sorted[half] } else { (sorted[half - 1] + sorted[half]) / 2 }
}

pub fn History.believed(self, month: Int) -> Int? {
  visits = try @sent[month]
  ratio = F64(visits) / F64(@usual)
  if visits == 0 or 0.25 < ratio < 4.0 { visits } else { none }
}

pub fn History.is_steady(self) -> Bool {
  List.filled_by(24, month => @believed(month)).all(visits => visits is not none)
}

pub fn History.guess(self, month: Int, everyone: [History]) -> Int {
  reporters = everyone.filter(other => other.believed(month) is not none)
  nearby = reporters.filter(other => other.facility.district == @facility.district)
  peers = if nearby.size >= 3 { nearby } else { reporters }
  pace = middle(peers.map(peer => nearest(100 * (peer.sent[month] else 0), peer.usual)))
  nearest(@usual * pace, 100)
}

fn nearest(top: Int, bottom: Int) -> Int { (F64(top) / F64(bottom) + 0.5).floor().to_int() else -1 }

pub fn sent_in(place: [History], month: Int) -> Int? {
  counts = place.filter_map(history => history.sent[month])
  if counts.is_empty() { none } else { counts.sum() }
}

pub fn has_typo_in(place: [History], month: Int) -> Bool {
  place.any(history => history.sent[month] != history.believed(month))
}

pub fn covered_in(place: [History], month: Int) -> Int {
  reporters = place.filter(history => history.believed(month) is not none)
  reporters.sum(history => history.usual) * 100 / place.sum(history => history.usual)
}

// Reads a number as the page writes it, such as "≈−1,200", and gives none for words.
pub fn number_in(text: Str) -> Int? {
  text.replace(",", "").replace("≈", "").replace("−", "-").to_int()
}
