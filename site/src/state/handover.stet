// Results leaving this browser as files, and arriving from other desks.
import browser
import ../rules/results { Gain, Intake, Results }
import ./adding
import ./clock
import ./current
import ./homes
import ./saved_records
import ./saving
import ./team

pub data Addition { gains: List<Gain>, has_nameless: Bool, are_notes_saved: Bool }

pub type Outcome = added(Addition) | not_results | blank_rename | nothing_to_add_to

pub data Receipt { file_name: Text, outcome: Outcome, are_records_saved: Bool = false }

pub type SaveState = saving | saved | not_saved

// What became of each file, with the latest lot first.
pub var receipts = List<Receipt>()

pub live has_results = not homes.stored_keys.is_empty()

// A save that failed is tried again with the next one, so this may come much later.
task confirm_saves {
  run while saved_records.is_saved and @receipts.any(receipt => not receipt.are_records_saved)

  for edit receipt in @receipts { receipt.are_records_saved = true }
}

// Results are only called saved once their records are on disk, and each has its note.
pub fn save_state(receipt: Receipt, addition: Addition) -> SaveState {
  if not receipt.are_records_saved and not saved_records.has_failed { return :saving }
  if receipt.are_records_saved and addition.are_notes_saved { :saved } else { :not_saved }
}

pub fn hand_in(name: Str) { download(name, [results_of(name)]) }

pub fn download_all() { download("team", all_results()) }

// The record is saved first, so that a lost note's hour runs from one time here and in every file.
fn results_of(name: Str) -> Results {
  clock.catch_up()
  home = homes.home_of(name)
  if homes.original_names.has(home)
      and not saved_records.has_exactly(home, team.judged_record(name)) {
    saving.save(name)
  }

  Results.of(team.judged_record(name))
}

// Someone whose record is lost or damaged may still have a hold.
fn all_results() -> List<Results> {
  all_homes = Set.of(homes.stored_keys.map(stored_key => homes.home_for_stored(stored_key)))
  all_homes.keys().sorted().map(home => results_of(homes.shown_name_at(home)))
}

fn download(whose: Str, everyone: [Results]) {
  when = clock.local_text(Clock.now()).replace(" ", "-").replace(":", "")
  Files.download(File([results.write(everyone)], "results-{whose}-{when}.json"))
}

// All the files are read before any is added, so that the report is worked out and saved just once.
pub action add_files(files: List<File>) {
  queue if running

  var contents = List<List<Results>?>()
  for file in files {
    contents.push(results.read(await Files.read_text(file) else ""))
  }

  var latest = List<Receipt>()
  for at, file in files {
    latest.push(Receipt { file_name: Files.name(file), outcome: add(contents[at]) })
  }

  @receipts = latest + @receipts
}

fn add(contents: List<Results>?) -> Outcome {
  in_file = contents else return :not_results
  intake = Intake.of(in_file) else return :blank_rename

  // Either may have been lost while the files were chosen or read.
  edition = copy current.plan?.edition else return :nothing_to_add_to
  if saved_records.is_unavailable { return :nothing_to_add_to }

  gains = intake.agents.map(handed => adding.add(handed, edition))
  are_notes_saved = intake.agents.all(handed => adding.has_note(handed.name))
  :added(Addition { gains, has_nameless: intake.has_nameless, are_notes_saved })
}

pub fn dismiss() { @receipts.clear() }
