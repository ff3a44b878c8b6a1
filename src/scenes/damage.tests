// A journal that's damaged, unfinished or short of its last newline, and what `check` reports.
import server/scenarios { CommandResult, remove_file, write_file }
import ../problems { Problem }
import ../requests { recording_name }
import ./goldens { first_lines, tea_moved_back_and_forth, tea_removed_twice }
import ./setups { with_board, with_folder, with_spoiled_recording }
import ./steps {
  has_recording, is_set_aside, journal_text, next_week, output_of, saver, trying_to_confirm,
}

with scenarios

test "a damaged journal still shows the board as it was before the damage" {
  with_board(() => {
    write_file("b/journal", journal_text().replace(`"tea"`, `"tee"`))
    shown = saver("show")
    expect shown.exit_code == 3 and shown.stderr.contains("line 5 of the journal is damaged")
    expect shown.stdout.contains("[3 Drinks →2]")
    expect saver("remove 1").exit_code == 3
  })
}

test "the edits after a damaged line are left out, even though they're whole" {
  damaged = tea_moved_back_and_forth.replace("screen", "scroen")
  with_folder(damaged, ["tea, please"], () => {
    shown = saver("show")
    expect (shown.exit_code, shown.stderr) == (3, "saver: {Problem.damaged(4).text()}\n")
    expect shown.stdout == """
      Page 1 "Home"
         1          2
      1  [1 tea ♪]  .
      2  .          .

      """
  })
}

test "nothing is cleared while the journal is damaged" {
  with_spoiled_recording(() => {
    write_file("b/journal", journal_text().replace(`"tea"`, `"tee"`))
    expect saver("tidy --keep-days 0").exit_code == 3
    expect has_recording("tea, please") and has_recording("crackle")
  })
}

test "a changed byte in the last line loses neither that edit nor its recording" {
  with_board(() => {
    whole = journal_text()
    name = recording_name("tea, please")
    decayed = each(whole.replace(name, "x{name[1..]}"), "{whole[..whole.size - 1]}x")
    write_file("b/journal", decayed)
    for arguments in ["tidy", "relabel 1 ja", "tidy --keep-days 0", "check"] {
      outcome = saver(arguments)
      expect outcome.exit_code == 3 and outcome.stderr.contains("line 6 of the journal is damaged")
    }

    expect journal_text() == decayed and has_recording("tea, please")
  })
}

test "nothing is forgotten or cleared while the journal's last line can't be read" {
  with_board(() => {
    whole = journal_text()
    torn = whole[..whole.size - 9]
    write_file("b/journal", torn)
    outcome = saver(each("tidy", "tidy --keep-days 0"))
    expect outcome.exit_code == 3 and outcome.stderr.contains("line 6 of the journal is unfinished")
    expect journal_text() == torn and has_recording("tea, please")

    // The next edit drops that line, and sets its sound aside.
    expect saver("relabel 1 ja").stderr.contains("dropped an unfinished edit")
    expect output_of("tidy") == "Forgot 0 episodes and cleared 0 recordings.\n"
    expect is_set_aside("tea, please") and not has_recording("tea, please")
  })
}

test "nobody is shown a board with part of its journal left out, unless they're told" (cut: u16) {
  with_board(() => {
    next_week("remove 1")
    whole = journal_text()
    first = whole.lines()[0].size + 1
    kept = whole[..first + cut % (whole.size - first)]

    // That's a whole journal, such as an older backup, with or without its last newline.
    if kept.ends_with("\n") or whole[kept.size] == '\n' { return }

    write_file("b/journal", kept)
    for arguments in ["show", "history", "undo 1", "check", "tidy", "serve"] {
      outcome = saver(arguments)
      told = if arguments == "serve" { outcome.stdout } else { outcome.stdout + outcome.stderr }
      expect told.contains("unfinished")
    }

    expect journal_text() == kept
  })
}

test "a last line that lacks only its newline is kept by the next edit" {
  with_folder(first_lines(tea_removed_twice, 4).trim_end(), ["old"], () => {
    expect output_of("relabel 2 chai")
      == "Saved in episode 2:\n  relabel button 2 \"tea\" as \"chai\"\n"
    expect output_of("show") == """
      Page 1 "Home"
         1        2           3
      1  [1 yes]  [2 chai ♪]  .
      2  .        .           .

      """
  })
}

test "every command does the same, whether or not the journal has its last newline" {
  whole = first_lines(tea_removed_twice, each(1..=9))
  with_folder(whole, ["old", "new"], () => {
    for arguments in [
      "show",
      "history",
      "check",
      "serve",
      "undo 1",
      trying_to_confirm("undo 1"),
      "add milk 1:2,2",
      "add milk 1:9,9",
      "tidy",
      "tidy --keep-days 0",
    ] {
      outcomes = [whole, whole[..whole.size - 1]].map(journal => {
        write_file("b/journal", journal)
        for sound in ["old", "new"] { write_file("b/recordings/{recording_name(sound)}", sound) }
        (saver(arguments), saver("show"), saver("check"), output_of("history").lines().size)
      })

      expect outcomes[0] == outcomes[1]
    }
  })
}

test "check doesn't call a history whole if its end is unfinished" {
  with_folder(first_lines(tea_removed_twice, 3) + "ed91ed69 ", ["old"], () => {
    expect saver("check") == CommandResult {
      exit_code: 3,
      stdout: "The journal ends with an unfinished edit, which is left out.\n",
      stderr: "saver: {Problem.unfinished(4).text()}\n",
    }
  })
}

test "check reports each thing that's wrong, and says that all is whole only if nothing is" {
  (ending, fault) = each(("", ""), ("12ab", "unfinished"), ("12ab\n", "is damaged"))
  has_sound = each(true, false)
  with_folder(
    first_lines(tea_removed_twice, 4) + ending,
    if has_sound { ["old"] } else { ["new"] },
    () => {
      outcome = saver("check")
      (told, is_whole) = (outcome.stdout + outcome.stderr, ending == "" and has_sound)
      expect outcome.exit_code == if is_whole { 0 } else { 3 }
      expect told.contains("whole") == is_whole and told.contains(fault)
      expect told.contains("is missing") != has_sound
    },
  )
}

test "check finds a lost or spoiled recording, and recording it again mends that" {
  with_board(() => {
    file = "recordings/{recording_name("tea, please")}"
    if each(true, false) { remove_file("b/{file}") } else { write_file("b/{file}", "tea, plea") }
    outcome = saver("check")
    expect outcome.exit_code == 3
    expect outcome.stdout == "{file} is missing or damaged. It's needed by button 4 \"tea\".\n"
    _ = output_of("record 4 tea.wav")
    expect output_of("check") == "The board, its history and its recordings are whole.\n"
  })
}

test "check names a recording whose file is gone, and advises a backup" {
  with_folder(tea_moved_back_and_forth, [], () => {
    expect saver("check") == CommandResult {
      exit_code: 3,
      stdout: "recordings/eb5e8b4366ce907d6eb51652f0352a0c160b0f51f93f382bd047be4ad247a031 is "
        + "missing or damaged. It's needed by button 1 \"tea\".\n",
      stderr: "saver: some recordings have to be restored from a backup, or made again\n",
    }
  })
}
