// Runs the backup tool beside the server. test/hosting.py runs it while the server is busy.
import server/scenarios { CommandResult, kill, power_loss, run_command, start }
import ./account { signed_in }
import ./main { play }
import ./office { Office, volume_with }

with scenarios

fn back_up(from: Str, to: Str) -> CommandResult {
  run_command("--from {from} --to {to}", program: "backup")
}

// Starts the server on a restored backup, and signs in there.
fn Office.restored_from(self, backup: Str) -> Office {
  expect back_up(backup, "restored").exit_code == 0
  start(["DATA=restored", "DATA_THERE=1"])
  Office { ..self, manager: signed_in("admin") }
}

test "a backup has all that had been saved, whether or not the server was running" {
  play(() => {
    office = copy volume_with(["10 4? 5"])[0]
    office.release(1)
    if each(false, true) { start([]) }
    office.remove("B")
    saved = (office.board(), office.removed(), office.history())
    is_running = each(true, false)
    if not is_running { kill() }
    expect back_up("data", "backup").exit_code == 0

    if is_running { power_loss() }
    restored = office.restored_from("backup")
    expect (restored.board(), restored.removed(), restored.history()) == saved
    restored.put_back("B")
    start([])
    expect restored.order() == ["A 1–10 released", "B 11–14 blocking", "C 15–19 waiting"]
  })
}

test "a backup that meets a crash or a failing disk is whole, or isn't there" {
  set_time_limit(5m)
  play(() => {
    office = copy volume_with(["10 4?"])[0]
    kill()
    var is_done = false
    simulate(() => { is_done = back_up("data", "backup").exit_code == 0 })

    // One that can't be copied wasn't reported as done, and has left its name free.
    if back_up("backup", "second").exit_code != 0 {
      expect not is_done and back_up("data", "backup").exit_code == 0
      expect back_up("backup", "second").exit_code == 0
    }

    expect office.restored_from("second").order() == ["A 1–10 ready", "B 11–14 blocking"]
  })
}

test "nothing is copied from a folder that has no data, or over one that's there" {
  play(() => {
    office = copy volume_with(["10?"])[0]
    expect back_up("nowhere", "backup").exit_code == 1
    expect back_up("data", "backup").exit_code == 0
    office.add("B", "4?")
    for (from, to) in [("data", "backup"), ("backup", "data")] {
      expect back_up(from, to).exit_code == 1
    }

    start([])
    expect office.order().size == 2 and office.restored_from("backup").order().size == 1
  })
}
