// Which recordings are kept, cleared or set aside.
import server/scenarios { CommandResult, read_file, write_file }
import ../requests { recording_name }
import ./goldens { first_lines, recorded_tea_removed, tea_moved, tea_removed_twice }
import ./setups { with_folder, with_lost_end, with_spoiled_recording }
import ./steps {
  Ender, confirming, drop_end, has_recording, is_set_aside, journal_text, output_of, refusal, saver,
  set_one_aside, trying_to_confirm,
}

with scenarios

test "a recording is kept for as long as an undo could bring it back" {
  with_spoiled_recording(() => {
    expect output_of(each("tidy", "tidy --keep-days 9223372036854775807"))
      == "Forgot 0 episodes and cleared 0 recordings.\n"
    expect output_of("tidy --keep-days 15") == "Forgot 1 episode and cleared 0 recordings.\n"
    expect saver("undo 1") == refusal("1 isn't in the history")
    expect output_of(confirming("undo 2")).contains(recording_name("tea, please")[..8])
    expect has_recording("tea, please") and has_recording("crackle")

    expect output_of("tidy --keep-days 0") == "Forgot 3 episodes and cleared 1 recording.\n"
    expect has_recording("tea, please") and not has_recording("crackle")
    expect output_of("add milk 2:2,2").starts_with("Saved in episode 5:\n  add button 5 ")
  })
}

test "one edit by a clock that's years ahead ages the history by 30 days" {
  wrong = `d25c1409 {"episode":3,"at":"2025-01-01T10:00:00Z","by":"helper","delta":{"pages":[],`
    + `"buttons":[[3,{"after":{"place":{"page":1,"row":2,"column":1},"label":"no"}}]]}}`
  with_folder("{first_lines(tea_removed_twice, 5)}{wrong}\n", ["old"], () => {
    expect output_of("tidy") == "Forgot 0 episodes and cleared 0 recordings.\n"
    expect output_of("tidy --keep-days 30") == "Forgot 2 episodes and cleared 1 recording.\n"
  })
}

test "a tidy or an undo clears half-written files" {
  leavings = ["b/.journal", "b/recordings/.{recording_name("x")}"].map(
    name => "{name}.468a462e28c043be.saving~"
  )
  command = each("tidy", "undo 2 --confirm d378b7f5")
  with_folder(tea_moved, [], () => {
    for path in leavings { write_file(path, "half") }
    _ = output_of(command)
    for path in leavings { expect read_file(path) is none }
  })
}

test "an undo sets aside a recording that a crash left behind, and no other file" {
  with_spoiled_recording(() => {
    write_file("b/recordings/{recording_name("stray")}", "stray")
    write_file("b/recordings/notes.txt", "mine")
    outcome = saver(confirming("undo 2"))
    expect (outcome.exit_code, outcome.stderr) == (0, set_one_aside)
    expect is_set_aside("stray") and not has_recording("stray")
    expect read_file("b/recordings/notes.txt") == "mine"
  })
}

test "an undo sets aside the recording of an edit that was cut off" {
  with_folder(tea_moved, ["her own voice"], () => {
    expect saver("undo 2 --confirm d378b7f5") == CommandResult {
      stdout: "Saved in episode 3:\n  move button 1 \"tea\" from 1:1,2 (Home) to 1:1,1 (Home)\n",
      stderr: set_one_aside,
    }

    expect output_of("record 1 b/set-aside/{recording_name("her own voice")}")
      == "Saved in episode 4:\n  give button 1 \"tea\" the recording 713bd91d\n"
  })
}

test "tidy sets aside the recording of an edit that was cut off, and clears a forgotten one" {
  with_folder(recorded_tea_removed, ["an old take", "her own voice"], () => {
    expect saver("tidy --keep-days 0") == CommandResult {
      stdout: "Forgot 3 episodes and cleared 1 recording.\n",
      stderr: set_one_aside,
    }

    expect not has_recording("an old take") and not is_set_aside("an old take")
    expect output_of("record 2 b/set-aside/{recording_name("her own voice")}")
      == "Saved in episode 4:\n  give button 2 \"milk\" the recording 713bd91d\n"
  })
}

test "wherever a journal is cut off, tidy deletes no sound that only the lost lines named" {
  (kept, days) = (first_lines(tea_removed_twice, each(1..=9)), each(0, 5, 90))
  with_folder(kept, ["old", "new"], () => {
    outcome = saver("tidy --keep-days {days}")
    left = journal_text()
    var cleared = 0, moved = 0
    for sound in ["old", "new"] {
      name = recording_name(sound)
      expect has_recording(sound) == left.contains(name)
      expect is_set_aside(sound) != kept.contains(name)
      if is_set_aside(sound) { moved += 1 } else if not has_recording(sound) { cleared += 1 }
    }

    expect outcome.exit_code == 0 and outcome.stdout.contains("cleared {cleared} recording")
    expect outcome.stderr.contains("set-aside") == (moved > 0)
  })
}

test "if a recording can't be set aside, it stays, and tidy forgets nothing" {
  with_folder(tea_moved, ["her own voice"], () => {
    write_file("b/set-aside", "not a folder")
    outcome = saver("tidy --keep-days 0")
    expect outcome.exit_code == 3 and outcome.stderr.contains("set-aside")

    undone = saver("undo 2 --confirm d378b7f5")
    expect undone.exit_code == 0 and undone.stderr.contains("set-aside")
    expect has_recording("her own voice")
  })
}

test "the recording that an unfinished end named can be given to a button again" {
  torn = first_lines(tea_removed_twice, 3)
    + `ed91ed69 {"episode":1,"at":"2020-01-01T10:00:30Z","by":"help`
  with_folder(torn, ["old"], () => {
    added = saver("add no 1:2,1")
    expect added.exit_code == 0
    expect added.stdout == "Saved in episode 2:\n  add button 3 \"no\" at 1:2,1 (Home)\n"
    _ = output_of("tidy")
    expect output_of("record 2 b/set-aside/{recording_name("old")}")
      == "Saved in episode 2:\n  give button 2 \"tea\" the recording cba06b57\n"
    expect added.stderr
      == "saver: dropped an unfinished edit at the end of the journal, and moved 1 recording to "
        + "b/set-aside\n"
  })
}

test "whatever drops an end, just the recordings that nothing else needs are set aside" {
  ender = each(Ender.all)
  with_lost_end(() => {
    outcome = drop_end(ender, trying_to_confirm("undo 2"))
    expect outcome.exit_code == 0 and outcome.stderr.contains("moved 2 recordings to b/set-aside")
    expect not is_set_aside("tea, please") and not is_set_aside("yes!")
    _ = output_of("check")
    _ = output_of("tidy --keep-days 0")
    expect is_set_aside("crackle") and is_set_aside("no!") and has_recording("tea, please")
  })
}

test "a command that saves no edit neither drops an end nor sets anything aside" {
  with_lost_end(() => {
    torn = journal_text()
    for arguments in ["move 1 1:1,2", "record 9 tea.wav", "record 4 tea.wav", "tidy", "serve"] {
      _ = saver(arguments)
    }

    expect journal_text() == torn and has_recording("crackle") and has_recording("no!")
  })
}

test "setting a recording aside loses no file that has its name there" {
  (held, arriving) = each(("crackle", "crackle"), ("crack", "crackle"), ("crackle", "crack"))
  with_lost_end(() => {
    name = recording_name("crackle")
    write_file("b/set-aside/{name}", held)
    write_file("b/recordings/{name}", arriving)
    expect saver("relabel 2 nein").exit_code == 0 and is_set_aside("crackle")
    if held != arriving {
      expect read_file("b/set-aside/{name}.{recording_name("crack")}") == "crack"
    }
  })
}
