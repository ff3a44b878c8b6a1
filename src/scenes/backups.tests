// A backup that's restored while another command is at work.
import sim
import server/scenarios { CommandResult, main_host, run_command, write_file }
import ../requests { recording_name }
import ./goldens { first_lines, recorded_tea_removed, tea_removed_twice }
import ./setups { with_folder }
import ./steps { has_recording, output_of, restore, saver }

with scenarios

// Runs a command, with a restore just before its nth file operation. Returns none if it makes
// fewer.
fn restoring_during(n: Int, command: concurrent fn() -> CommandResult) -> CommandResult? {
  (outcome, restored) = sim.pause_at_file_operation(n, 1m, command, _ => restore())
  restored.map(_ => outcome)
}

// Each way to change a board, on a journal that makes it do the most.
table Change  | arguments: Str              | input: Str                   | ending: Str {
  tidy        | "tidy"                      | ""                           | "\n"
  forget      | "tidy --keep-days 0"        | ""                           | "\n"
  record      | "record 2 -"                | "new"                        | "\n"
  drop_end    | "record 2 -"                | "new"                        | "\n12ab"
  add_newline | "relabel 2 cocoa"           | ""                           | ""
  failed_sync | "relabel 2 cocoa"           | ""                           | "\n"
  undo        | "undo 3 --confirm 918ca6e2" | ""                           | "\n"
  touch       | "serve"                     | `{"do":"remove","button":2}` | "\n"
}

// A folder's files. An edit's date may differ, so the journal is given by its length and its board.
fn contents_of(folder: Str) -> (Map<Text, List<u8>>, Size, Text) {
  var files = Map<Text, List<u8>>()
  for path, bytes in main_host().edit_disk(disk => copy disk.files) {
    if path.strip_prefix("{folder}/") is some(name) { files[name] = bytes }
  }

  journal = files.swap_remove("journal") else []
  (files, journal.count(byte => byte == '\n'), run_command("{folder} show").stdout)
}

test "a tidy that's at work during a restore leaves the restored board alone" {
  (arguments, n) = (each("tidy", "tidy --keep-days 0"), each(1..=300))
  with_folder(recorded_tea_removed, ["an old take", "her own voice"], () => {
    write_file("copy/journal", first_lines(tea_removed_twice, 4))
    write_file("copy/recordings/{recording_name("old")}", "old")
    outcome = restoring_during(n, () => saver(arguments)) else return
    expect n < 300
    expect outcome.exit_code is 0 | 3
    expect output_of("show").contains("[2 tea ♪]") and has_recording("old")
  })
}

test "whenever a backup is restored, a command changes it only as one that had read it would" {
  set_time_limit(120s)
  (change, n) = (each(Change.all), each(1..=300))
  journal = concat([recorded_tea_removed.trim_end(), change.ending])
  with_folder(journal, ["an old take", "her own voice"], () => {
    if change is :failed_sync { write_file("b/journal.syncing", "") }
    for folder in ["copy", "twin"] {
      write_file("{folder}/journal", first_lines(tea_removed_twice, 4))
      write_file("{folder}/recordings/{recording_name("old")}", "old")
      write_file("{folder}/.journal.468a462e28c043be.saving~", "half")
    }

    backup = contents_of("copy")
    outcome =
      restoring_during(n, () => run_command("b {change.arguments}", change.input)) else return
    expect n < 300
    afterward = run_command("twin {change.arguments}", change.input)
    expect contents_of("b") == backup or contents_of("b") == contents_of("twin")
    expect outcome.exit_code is 0 | 3 or outcome == afterward
  })
}
