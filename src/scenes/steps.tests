// What a scene does to the board in the folder `b`, and how it looks at the result.
import io
import server/scenarios { CommandResult, main_host, move_clock, read_file, run_command, write_file }
import ../requests { recording_name }

pub fn saver(arguments: Str) -> CommandResult { run_command("b {arguments}") }

// Runs a command that has to work, and returns what it prints.
pub fn output_of(arguments: Str) -> Text {
  outcome = saver(arguments)
  expect (outcome.exit_code, outcome.stderr) == (0, "")
  outcome.stdout
}

pub fn refusal(reason: Str) -> CommandResult {
  CommandResult { exit_code: 1, stderr: "saver: {reason}\n" }
}

// Makes an edit a week later, so that it's an episode of its own.
pub fn next_week(arguments: Str) {
  move_clock(7 * 24h)
  _ = output_of(arguments)
}

// Previews an undo, which has to work, and returns the arguments that confirm it.
pub fn confirming(undo: Str) -> Text { with_code(undo, output_of(undo)) }

// The same for an undo whose preview may be refused, or come with a warning.
pub fn trying_to_confirm(undo: Str) -> Text { with_code(undo, saver(undo).stdout) }

fn with_code(undo: Str, preview: Str) -> Text {
  "{undo} --confirm {preview.words().last() else "none"}"
}

pub fn journal_text() -> Text { read_file("b/journal") else panic("the board has a journal") }

pub fn remove_last_newline() { write_file("b/journal", journal_text().trim_end()) }

pub fn has_recording(sound: Str) -> Bool {
  read_file("b/recordings/{recording_name(sound)}") == sound
}

pub fn is_set_aside(sound: Str) -> Bool {
  read_file("b/set-aside/{recording_name(sound)}") == sound
}

pub const set_one_aside = "saver: moved 1 recording that the journal doesn't name to b/set-aside\n"

// Moves the folder `copy` into the board's place, as README.md says, and the board to `spoiled`.
pub fn restore(spoiled: Str = "spoiled") {
  main_host().run_function(() => {
    {
      io.rename("b", "./{spoiled}")
      io.rename("copy", "b")
    } catch e {
      panic("the restore failed: {e}")
    }
  })
}

pub type Ender = edit_label | same_sound | new_sound | undo | touch

// Runs a command that drops an unfinished end. `undo` is the arguments that confirm one.
pub fn drop_end(ender: Ender, undo: Str) -> CommandResult {
  match ender {
    :edit_label => saver("relabel 2 nein")
    :same_sound => saver("record 1 noise.wav")
    :new_sound => run_command("b record 1 -", input: "yes!")
    :undo => saver(undo)
    :touch => run_command("b serve", input: `{"do":"remove","button":2}`)
  }
}
