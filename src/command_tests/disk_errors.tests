// A file that can't be read exits with 2, and a record that can't be saved with 3.
import io
import system
import server/scenarios { main_host, read_file, run_command, write_file }
import ../main {
  begun, daily_files, finish_friday, friday_runs, on_friday, on_saturday, record_readers, refuses,
  take_back_friday, with_tool, write_friday_runs,
}

test "every command exits with 2 if the record is missing, or isn't UTF-8" with scenarios {
  with_tool(() => {
    run = "2027-01-08 claims 2027-01-08"
    command = "{each(record_readers("insurer", run, run))} {each(on_friday, on_saturday)}"
    expect run_command(command) == refuses(2, "\"runs\": no such file or folder")
    expect read_file("runs") is none

    write_file("runs", [0xff])
    expect run_command(command).exit_code == 2
  })
}

test "every command answers a failed read of either file as status does" with scenarios {
  with_tool(() => {
    (schedule, record) = daily_files([:ran])
    write_file("s", schedule)
    write_file("runs", record)

    (call, path) = each((1, "s"), (2, "runs"))
    reason: system.FsError = each(:other, :denied, :missing, :too_many)
    command = "{each(record_readers("s"))} {on_friday}"
    fault = "error(Fs.read, {call}, failed({reason.name}))"
    expect simulate(replay: fault, () => run_command(command))
      == refuses(2, "{io.Error { path, reason }}")
    expect read_file("runs") == record
  })
}

test "finished and take-back exit with 2 if the disk fails as they read" with scenarios {
  with_tool(() => {
    write_friday_runs()
    command = each(finish_friday("reserves", on_friday), take_back_friday("claims", on_saturday))

    // The first read is the schedule's. The third comes once it's the command's turn.
    faults = each(
      "error(Fs.read, 2, failed(other))",
      "error(Fs.read, 3, failed(other)), error(Fs.read, 4, failed(other))",
    )

    expect simulate(replay: faults, () => run_command(command))
      == refuses(2, "\"runs\": the system reported an error")
  })
}

test "finished and take-back exit with 3 if they can't save" with scenarios {
  with_tool(() => {
    (command, record) = each(
      (finish_friday("claims", on_friday), "{begun}"),
      (take_back_friday("claims", on_saturday), "{begun}{friday_runs}"),
    )

    write_file("runs", record)
    main_host().edit_disk((edit disk) => disk.free_bytes = 0)
    full = run_command(command)
    expect full.exit_code == 3 and full.stderr.contains("can't save the record")
    expect read_file("runs") == record
  })
}

test "begin-record exits with 3 if it can't save" with scenarios {
  with_tool(() => {
    expect run_command("begin-record insurer --record no/runs --since 2027-01-08").exit_code == 3
  })
}
