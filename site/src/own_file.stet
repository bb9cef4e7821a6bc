// The file that the analyst has opened. It stays open while Back shows an invented scenario.
import browser
import router
import widgets/dialog
import ./address { FileAddress, Opening }
import ./calls { Call }
import ./opened/cells { Count }
import ./opened/dataset { Dataset }
import ./opened/entering { Entry }
import ./opened/rows { Refusal }
import ./rules/calendar { Quarter }
import ./rules/coverage { Bar, default_bar }
import ./rules/figures { Figure }
import ./rules/places { District }

pub data Refused { file_name: Text, why: Refusal }

pub var opened: Dataset? = none
pub var refused: Refused? = none

// How many files have been opened since the page was loaded. An address names one by its turn.
pub var openings = 0

// These are in the order that they were made.
pub var entries = Map<Call, Entry>()

// A file has its own settings, so that a scenario's stay as they were left.
pub var quarter = Quarter.fourth
pub var bar: Bar = default_bar

live in_address = FileAddress.parse(router.url)

// If the page was loaded at a file's address, opening the file again takes that address's share.
pub var bar_at_load: Bar? = @in_address?.bar

// This is none at a scenario's address.
pub live opening_in_address: Opening? = @in_address?.opening
pub live district_id: Text? = @in_address?.district.map(number => "{number}")

pub fn keep_address() {
  if @in_address is some(here) and here.bar != @bar {
    router.replace(FileAddress { ..here, bar: @bar }.href())
  }
}

pub action open(file: File, required: Bar) {
  restart if running

  @refused = none
  found = await read(file) catch why {
    @refused = Refused { file_name: Files.name(file), why }
    return
  }

  if not await may_lose_entries("Open {Files.name(file)}?", "Discard and open") { return }
  (@quarter, @bar) = (found.latest_quarter, required)
  @opened = found
  @entries.clear()
  @openings += 1
  go_to(none)
}

fn read(file: File) -> Dataset fails Refusal {
  text = await Files.read_text(file)
    else fail Refusal { reason: "It can’t be read as UTF-8 text. Save it as “CSV UTF-8”." }
  Dataset.read(Files.name(file), text)
}

// Returns false if the analyst would rather keep their entries.
pub fn close() -> Bool {
  if not await may_lose_entries("Close the file?", "Discard and close") { return false }
  (@opened, @refused) = (none, none)
  @entries.clear()
  true
}

fn may_lose_entries(question: Str, accept: Str) -> Bool {
  if @entries.is_empty() { return true }
  lost = @entries.size.with_noun("entry", "entries")
  await dialog.confirm(
    question,
    detail: "You’ll lose {lost}. To keep what you’ve entered, first download your file’s region as CSV.",
    accept: accept,
    is_destructive: true,
  )
}

// The router's own question would come at Back and Forward too, which lose nothing.
task ask_before_reload {
  run while not @entries.is_empty()

  window.on_beforeunload(event => event.prevent_default())
  await until false
}

pub fn enter(figure: Figure, visits: Count) {
  call = Call { facility_id: figure.facility.id, month: figure.month }
  @entries[call] = Entry { facility: figure.facility, visits, replaced: figure.reported() }
}

pub fn take_back(call: Call) { @entries.retain((other, _) => other != call) }

pub action start_over() {
  skip if running

  if await may_lose_entries("Start over?", "Take back all") { @entries.clear() }
}

pub fn dismiss_refusal() { @refused = none }

pub fn go_to(place: District?) {
  router.step(FileAddress { opening: @openings, district: place?.id.to_int(), bar: @bar }.href())
}

pub fn set_quarter(chosen: Quarter) { @quarter = chosen }

pub fn set_bar(chosen: Bar) { @bar = chosen }
