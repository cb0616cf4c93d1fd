// Decides which batch jobs run each night, which dates each run covers and which runs it waits for.
// `stet add` needs this file, which names the package. Import the modules beside it:
//
// - `jobs`, `rules`, `calendars` and `days` describe the jobs, and `schedules` puts them together.
// - `schedule_files` reads a schedule from text.
// - `plans` plans some nights, and `outages` plans a catch-up. Their runs are in `tracks`.
// - `records` keeps the runs that have finished in `histories`, and `record_files` has their text.
// - `backlog` says what a record leaves to run.
// - `clocks` finds the business date.
//
// The other modules are private. `placing` gives each run its night, `catch_ups` searches for a
// catch-up's last night, and `file_lines` splits text into words. `progress` and `record_proofs`
// hold only proofs.
pub module
