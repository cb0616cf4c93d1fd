// Notices that a job may have been renamed since its entries were stored.
part of records

// `old_job` has an entry but isn't in the schedule, and `new_job` is in it but has no entry.
pub data MayBeRenamed { old_job: Text, new_job: Text }

pub MayBeRenamed is Shown {
  fn text(self) -> Text {
    "the record has a line for {@old_job}, which isn't in the schedule, and none for {@new_job}. "
      + "If a job was renamed, rename its old lines. Otherwise give the new job a `covered` line"
  }
}

pub spec fn Record.has_removed_job(self) -> Bool { @first_removed_job is not none }

pub spec fn Record.looks_renamed(self) -> Bool {
  @has_removed_job() and any id in 0..@histories.size { not @has_entry(id) }
}

// Call this before you list what a record leaves to run. A renamed job would owe every date again,
// and a rename looks just like removing one job and adding another.
pub fn Record.check_names(self) fails MayBeRenamed {
  claim fails == @looks_renamed()

  old_job = @first_removed_job else return
  for id, job in @schedule.jobs {
    if not @has_entry(id) { fail MayBeRenamed { old_job, new_job: job.name } }
  }
}
