// A slow, plain way to work out what the page should show, straight from the reports. It shares no
// calculation with the rules.
import ./calls { Call }
import ./invented/world { Fact, invent }
import ./rules/places { District, Facility }
import ./rules/silence { Silence }
import ./rules/trends { Trends }
import ./rules/verdict { Finding, Verdict }

// One facility's 24 months. Nothing was due or sent before `first` or after `last`.
pub data History {
  facility: Facility,
  sent: List<Int?>,
  months_phoned: List<Int>,
  first: Int = 0,
  last: Int = 23,
  // It can depend on the other facilities, so `with_usuals` fills it in once they're all known.
  usual: Int = 0,
}

pub fn with_usuals(everyone: [History]) -> List<History> {
  known = everyone.filter_map(history => own_usual(history.sent))
  typical = if known.is_empty() { 1 } else { middle(known) }
  everyone.map(history => History { ..history, usual: own_usual(history.sent) else typical })
}

fn own_usual(sent: [Int?]) -> Int? {
  for start in [0, 12] {
    working = sent[start..start + 12].filter_map(visits => visits).filter(visits => visits > 0)
    if not working.is_empty() { return middle(working) }
  }

  none
}

// What has reached the ministry in one scenario, after a wait and some calls.
pub data Inbox { facts: List<Fact>, weeks_waited: Int = 0, calls: List<Call> = [] }

pub fn Inbox.new(scenario: Int) -> Inbox { Inbox { facts: invent(scenario).facts } }

pub fn Inbox.histories(self) -> List<History> {
  with_usuals(List.filled_by(@facts.size / 24, id => @history_of(id)))
}

pub fn Inbox.phone(edit self, facility_id: Int) {
  history = with_usuals([@history_of(facility_id)])[0]
  for month in 0..24 {
    if history.believed(month) is none { @calls.push(Call { facility_id, month }) }
  }
}

fn Inbox.history_of(self, id: Int) -> History {
  facts = @facts[id * 24..id * 24 + 24]
  months_phoned = @calls.filter(call => call.facility_id == id).map(call => Int(call.month))
  var sent: List<Int?> = List.filled(24, none)
  for month, fact in facts {
    weeks_passed = F64(23 - month) * 52.0 / 12.0 + F64(@weeks_waited)
    if fact.weeks_late is some(weeks) and F64(weeks) <= weeks_passed { sent[month] = fact.typed }
    if months_phoned.has(month) { sent[month] = fact.visits }
  }

  History { facility: facts[0].facility, sent, months_phoned }
}

// The page as it opens: scenario 1, with no wait and no calls.
pub fn histories(district: District? = none) -> List<History> {
  within(district, Inbox(1).histories())
}

pub fn within(district: District?, everyone: [History]) -> List<History> {
  everyone.filter(history => district is none or district == history.facility.district)
}

fn middle(numbers: [Int]) -> Int {
  sorted = numbers.sorted()
  half = sorted.size / 2
  if sorted.size % 2 == 1 { sorted[half] } else { (sorted[half - 1] + sorted[half]) / 2 }
}

pub fn History.believed(self, month: Int) -> Int? {
  visits = try @sent[month]
  ratio = F64(visits) / F64(@usual)
  if visits == 0 or 0.25 < ratio < 4.0 or @months_phoned.has(month) { return visits }

  is_like_it = @sent.map(
    other => other is some(count)
      and if ratio < 1.0 {
        F64(count) / F64(@usual) <= 0.25
      } else {
        F64(count) / F64(@usual) >= 4.0
      }
  )
  var start = month, end = month + 1
  while start > 0 and is_like_it[start - 1] { start -= 1 }
  while end < 24 and is_like_it[end] { end += 1 }
  if end - start >= 3 { visits } else { none }
}

pub fn History.is_steady(self) -> Bool {
  List.filled_by(24, month => @believed(month))[@first..=@last].all(visits => visits is not none)
}

pub fn History.guess(self, month: Int, everyone: [History]) -> Int {
  reporters = everyone.filter(other => other.believed(month) is some(visits) and visits > 0)
  if reporters.size < 3 { return @usual }
  nearby = reporters.filter(other => other.facility.district == @facility.district)
  peers = if nearby.size >= 3 { nearby } else { reporters }
  pace = middle(peers.map(peer => nearest(100 * (peer.sent[month] else 0), peer.usual)))
  max(nearest(@usual * pace, 100), 1)
}

fn nearest(top: Int, bottom: Int) -> Int { (F64(top) / F64(bottom) + 0.5).floor().to_int() else -1 }

pub fn sent_in(place: [History], month: Int) -> Int? {
  counts = place.filter_map(history => history.sent[month])
  if counts.is_empty() { none } else { counts.sum() }
}

pub fn has_typo_in(place: [History], month: Int) -> Bool {
  place.any(history => history.sent[month] != history.believed(month))
}

// Leaves out the facilities that reported zero in all six months of this month's quarter.
fn counted_in(place: [History], month: Int) -> List<History> {
  start = month % 12 - month % 3
  place.filter(history => [0, 1, 2, 12, 13, 14].any(offset => history.sent[start + offset] != 0))
}

pub fn covered_in(place: [History], month: Int) -> Int {
  counted = counted_in(place, month)
  share(counted.filter(history => history.believed(month) is not none), counted)
}

pub fn steady_share_in(place: [History], start: Int) -> Int {
  counted = counted_in(place, start)
  share(counted.filter(history => history.is_steady()), counted)
}

fn share(part: [History], whole: [History]) -> Int {
  if whole.is_empty() { return 100 }
  part.sum(history => history.usual) * 100 / whole.sum(history => history.usual)
}

pub fn best_guess(place: [History], month: Int, everyone: [History], bar: Int = 70) -> Int? {
  if covered_in(place, month) < bar { return none }
  place.sum(history => history.believed(month) else history.guess(month, everyone))
}

// Three months' reports. `missing` and `doubted` count reports, and the rest are visits.
pub data Sums { sent: Int?, missing: Int, doubted: Int, in_gaps: Int, for_typos: Int }

pub fn sums_from(start: Int, place: [History], everyone: [History]) -> Sums {
  var sums = Sums { sent: none, missing: 0, doubted: 0, in_gaps: 0, for_typos: 0 }
  for history in place {
    for month in start..start + 3 {
      typed = history.sent[month] else {
        sums.missing += 1
        sums.in_gaps += history.guess(month, everyone)
        continue
      }

      sums.sent = (sums.sent else 0) + typed
      if history.believed(month) is none {
        sums.doubted += 1
        sums.for_typos += history.guess(month, everyone) - typed
      }
    }
  }

  sums
}

pub fn Sums.in_all(self) -> Int { (@sent else 0) + @in_gaps + @for_typos }

// Judges the three months from `start` against the same months a year before.
pub fn verdict_from(start: Int, place: [History], everyone: [History], bar: Int) -> Verdict {
  var thinnest = start - 12
  for month in [start - 11, start - 10, start, start + 1, start + 2] {
    if covered_in(place, month) < covered_in(place, thinnest) { thinnest = month }
  }

  if covered_in(place, thinnest) < bar { return :too_little(thinnest, covered_in(place, thinnest)) }

  (before, after) = (sums_from(start - 12, place, everyone), sums_from(start, place, everyone))
  reported = change(before.sent, after.sent) else return :no_baseline
  estimated = change(before.in_all(), after.in_all()) else return :no_baseline
  gaps_filled = change(before.in_all() - before.for_typos, after.in_all() - after.for_typos)
    else panic("visits were reported")
  steady_share = steady_share_in(place, start)
  clean = place.filter(history => history.is_steady() and steady_share >= 25)
  steady = change(sums_from(start - 12, clean, []).sent, sums_from(start, clean, []).sent)
  changes = Trends {
    reported,
    steady,
    steady_share,
    estimated,
    from_gaps: reported - gaps_filled,
    from_typos: gaps_filled - estimated,
  }

  silence = Silence {
    facilities: place.count(history => history.sent[start..start + 3].has(none)),
    visits: after.in_gaps,
  }

  rests_on_silence = F64(after.in_gaps) >= F64(before.in_all()) / 20.0
  :called(finding_from(changes), changes, if rests_on_silence { silence } else { none })
}

fn change(before: Int?, after: Int?) -> Int? {
  if before == 0 { none } else { nearest(1000 * (try after - try before), try before) }
}

fn finding_from(changes: Trends) -> Finding {
  Trends { reported, steady, estimated, from_gaps, from_typos, .. } = changes
  if steady is some(other) and estimated != reported {
    (low, high) = (min(other, estimated), max(other, estimated))
    if low <= -50 < high and high - low >= 50 { return :unclear }
  }

  match (reported <= -50, estimated <= -50) {
    (true, true) => if reported <= estimated - 50 { :overstated_fall } else { :real_fall }
    (false, true) => if reported >= estimated + 50 { :hidden_fall } else { :real_fall }
    (true, false) if from_gaps < estimated and from_gaps <= from_typos => :missing_reports
    (true, false) if from_typos < estimated => :typing_errors
    else => :no_fall
  }
}

// Reads a number as the page writes it, such as "≈−1,200", and gives none for words.
pub fn number_in(text: Str) -> Int? {
  text.replace(",", "").replace("≈", "").replace("−", "-").to_int()
}
