// How the command creates, reads and changes the record's file.
part of main

data RecordExists { path: Text }

RecordExists is Shown {
  fn text(self) -> Text {
    "{@path} already exists, and a record is never begun over a file"
  }
}

fn begin_record(loaded: ScheduleFile, options: NewRecord) {
  text = record_files.text_of(records.begin(loaded.schedule, options.since.day_number()))
  io.save_new(options.record.path(), text) catch e {
    if e.reason is :exists { fail RecordExists { path: options.record.text() } }
    fail WriteError.record(e)
  }
}

// Reads the record for a command that lists runs. It's refused after a possible rename, since the
// list could have dates that were covered under the old name. `finish_run` and `take_back_run`
// don't check that: they list nothing, and a run that went unrecorded would be made twice.
fn load_record_to_list(loaded: ScheduleFile, file: cli.File, at: Moment?) -> Record {
  bytes = io.read(file.path())
  record = parse_record(loaded, record_text(file.path(), bytes), at)
  record.check_names()
  record
}

fn record_text(path: Path, bytes: [u8]) -> Str {
  if bytes.utf8() is some(text) { return text }

  // A cut may fall inside a character.
  if bytes.trim_partial_char().utf8() is not none { fail record_files.CutShort {} }
  fail io.error(path, :not_utf8)
}

// This tells a line of the record from a line of the schedule.
data BadRecord { cause: record_files.ParseError }

BadRecord is Shown {
  fn text(self) -> Text { "in the record, {@cause}" }
}

// The clock is read after the text, so a run that was added as the date changed isn't past tonight.
fn parse_record(loaded: ScheduleFile, text: Str, at: Moment?) -> Record {
  tonight = business_date(loaded.clock, at)
  record_files.parse(text, loaded.schedule, tonight) catch record_files.ParseError(cause) {
    fail BadRecord { cause }
  }
}

fn finish_run(loaded: ScheduleFile, run: FinishedRun, options: RecordNow) {
  update_record(options.record.path(), (edit text) => {
    var record = parse_record(loaded, text, options.at)
    if record.finish(run) { record_files.append(edit text, :finished(run)) }
  })
}

fn take_back_run(loaded: ScheduleFile, run: FinishedRun, options: RecordNow) {
  // This may be the repeat of a `take-back` that wasn't synced, and a refusal would say that the
  // first is safe. So it lets the update sync the file, and only then refuses the run.
  refusal: RecordError? = update_record(options.record.path(), (edit text) => {
    var record = parse_record(loaded, text, options.at)
    record.take_back(run) catch e { return e }
    record_files.mark_taken_back(edit text, run)
    none
  })

  if refusal is some(e) { fail e }
}

// Has `change` edit the record's text, and returns its result once the file is synced, which it is
// even if the text is unchanged. If `change` fails, nothing is saved or synced. Updates take turns,
// and replace the whole file, since a line that was added in place could be torn by a crash.
fn update_record<T: Owned, E>(path: Path, change: readonly fn(edit Text) -> T fails E) -> T {
  // An update's failure doesn't tell reading from saving, so this tries a read first.
  check_readable(path)

  var outcome: T? = none
  io.update(path, saved => {
    var text: Text = record_text(path, saved else fail io.error(path, :missing))
    outcome = change(edit text)
    text.into_bytes()
  }) catch io.Error(cause) {
    fail_as_read_or_save(path, cause, was_read: outcome is not none)
  }

  outcome else panic("an update only succeeds once it has made the change")
}

// Fails with an `io.Error` if an update couldn't read the record, and otherwise with a
// `WriteError`.
fn fail_as_read_or_save(path: Path, cause: io.Error, was_read: Bool) {
  if cause.reason is :missing | :not_utf8 { fail cause }

  // The disk may have failed during the wait for a turn.
  if not was_read { check_readable(path) }
  fail WriteError.record(cause)
}

fn check_readable(path: Path) {
  // A pipe or a device may have no end, and the update refuses it anyway.
  if io.stat(path)?.kind is none | some(:file | :folder) { _ = io.read(path) }
}
