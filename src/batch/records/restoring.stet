// Builds a record up from its stored entries.
part of records

// Takes in the next of the stored entries. It isn't judged by its job's calendar, suppliers or
// month ends, which may have been edited since. A removed job's only matters to `check_names`.
pub fn Record.restore(edit self, entry: Entry) fails RecordError {
  claim identical(@schedule, old @schedule) and @tonight == old @tonight
  claim if fails { identical(self, old self) }

  // It keeps track of which jobs have an entry, and of the first removed job that has one.
  claim if succeeds {
    every id, job in @schedule.jobs {
      @has_entry(id) == ((old self).has_entry(id) or job.name == entry.job())
    }
  }

  claim if old @first_removed_job is none and @schedule.find(entry.job()) is none {
    @first_removed_job is some(name) and name == entry.job()
  } else {
    @first_removed_job == old @first_removed_job
  }

  id = @ids.get(entry.job()) else {
    if @first_removed_job is none { @first_removed_job = entry.job() }
    return
  }

  match entry {
    :covered(_, last) => @restore_covered(id, last)
    :finished(run) => {
      @check_is_next(id, run)
      @push(id, run)
    }
  }
}

fn Record.restore_covered(edit self, id: JobId, last: Day) {
  job = @schedule.jobs[id].name
  eve = @schedule.start - 1
  if @has_entry(id) { fail RecordError.covered_too_late(job) }
  if last < eve { fail RecordError.before_start(job) }
  if last > max(eve, @tonight) { fail RecordError.after_tonight(last) }

  @histories[id] = History(last + 1)
  @has_covered_entry[id] = true
}
