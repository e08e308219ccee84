// Copies the server's store, even while it runs. Restoring is the same copy, the other way.
import cli
import error
import file_trees
import io
import system
import tasks
import server/wal

// Copies all that the server has saved into a new folder, to back it up or to restore it.
data Options {
  from: cli.File,  // the server's DATA, or a backup
  to: cli.File,    // a folder that doesn't exist yet
}

Options is cli.Cli { from as "--from FOLDER", to as "--to NEW_FOLDER" }

// The store keeps its rows and its accounts in one log, which has this name. It would need more
// files for uploads or for tables on disk, and this app has neither.
const log_name = "state"

type Records = List<List<u8>>

// Returns every record that had been saved when it was called.
fn read_log(folder: Path) -> Records {
  for _ in 0..10 {
    var records = Records()
    wal.read(folder, log_name, record => {
      records.push(record)
      true
    }) catch e {
      // The server has rewritten its log meanwhile.
      if e.cause is :busy { continue }
      fail e
    }

    return records
  }

  fail error.other("the server kept rewriting its data, so try again")
}

shared type Silence {}

Silence is Log {
  fn line(self, _line: LogLine) {}
  fn record(self, _record: system.LogRecord) {}
  fn is_enabled(self, _level: system.LogLevel) -> Bool { false }
}

// A log that's closed notes its length, so a copy of it that's cut short won't open.
fn write_log(folder: Path, records: Records) {
  var log = wal.open(folder, log_name, _ => false)
  log.disable_checkpoints()
  with wal.Wal = edit log {
    tasks.cancel_when(
      () => {
        for record in records { _ = wal.write(record) }
        if not wal.wait_synced(wal.last_seq()) { fail error.other("the copy couldn't be written") }
      },
      () => wal.run_writer(_ => false, _ => true),
    )
  }
}

// The new folder appears whole or not at all, since part of a log would pass for older data.
fn copy_store(from: Path, to: Path) {
  records = read_log(from)
  io.with_temp_folder(draft => {
    // A new log reports that it began empty, which would read as if the backup were.
    with Log = Silence {} { write_log(draft, records) }
    if read_log(draft) != records { fail error.other("the copy didn't read back") }

    file_trees.save_tree_with(to, system.TreeOptions { max_total_bytes: Size.largest() }, tree => {
      for name in io.list_names(draft) {
        tree.add_file(name, add => add(io.read("{draft}/{name}")))
      }
    })
  })
}

fn main() -> u8 {
  options = cli.read<Options>("backup") catch e { return cli.report(e) }
  system.private_file_modes()
  copy_store(options.from.path(), options.to.path()) catch e {
    return io.report(1, "backup: couldn't copy {options.from} to {options.to}: {e}")
  }

  Console.print("Copied {options.from.text()} to {options.to.text()}.")
  0
}
