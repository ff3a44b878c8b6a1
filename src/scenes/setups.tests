// The boards that scenes start from.
import server/scenarios { move_clock, run_command, write_file }
import ../main
import ../requests { recording_name }
import ./goldens { milk_in_teas_cell }
import ./steps { journal_text, next_week, output_of }

// Starts with episode 1, in which a helper made this board. Only "tea" has a recording.
//
// Home:  1 yes  2 no  3 Drinks        Drinks:  4 tea  .  .
//        .      .     .                        .      .  .
pub fn with_board(scene: fn()) {
  files: [(Str, [u8])] = [("tea.wav", "tea, please"), ("noise.wav", "crackle"), ("empty.wav", "")]
  scenarios.run(main.main, autostart: false, files: files, () => {
    for arguments in [
      "init --rows 2 --columns 3",
      "add yes 1:1,1",
      "add no 1:1,2",
      "add-page Drinks 1:1,3",
      "add tea 2:1,1",
      "record 4 tea.wav",
    ] {
      _ = output_of(arguments)
    }

    scene()
  })
}

// In episode 2, tea's recording is replaced by noise. Episode 3 is two weeks after that.
pub fn with_spoiled_recording(scene: fn()) {
  with_board(() => {
    next_week("record 4 noise.wav")
    move_clock(7 * 24h + 1h)
    next_week("relabel 1 ja")
    scene()
  })
}

// Two saved edits, which gave "yes" and "no" a recording each, have been turned to zeros.
pub fn with_lost_end(scene: fn()) {
  with_board(() => {
    next_week("relabel 1 ja")
    kept = journal_text()
    _ = output_of("record 1 noise.wav")
    expect run_command("b record 2 -", input: "no!").exit_code == 0
    lost = journal_text().size - kept.size
    write_file("b/journal", concat([kept, List.filled(lost, u8(0))]))
    scene()
  })
}

// Starts with a folder that has this journal and these sounds.
pub fn with_folder(journal: [u8], sounds: [Str], scene: fn()) {
  scenarios.run(main.main, autostart: false, () => {
    _ = output_of("init")
    write_file("b/journal", journal)
    for sound in sounds { write_file("b/recordings/{recording_name(sound)}", sound) }
    scene()
  })
}

// Starts with "milk" hidden, in episode 4.
pub fn with_hidden_milk(scene: fn()) {
  with_folder(milk_in_teas_cell, ["milk"], () => {
    expect output_of("hide 4") == "Saved in episode 4:\n  hide button 4 \"milk\"\n"
    scene()
  })
}
