// What `serve` saves for the screen, and tells it.
import server/scenarios { HostProcess, main_host, start_command, wait, write_file }
import ../problems { Problem }
import ../requests { recording_name }
import ./setups { with_board, with_hidden_milk }
import ./steps {
  confirming, has_recording, journal_text, output_of, remove_last_newline, restore, saver,
}

with scenarios

// Sends the screen's request, and returns the events that follow.
fn touch(screen: HostProcess, request: Str) -> List<Text> {
  events_during(screen, () => screen.type_text("{request}\n"))
}

fn events_during(screen: HostProcess, action: fn()) -> List<Text> {
  seen = screen.stdout().size
  action()
  wait(1s)
  screen.stdout()[seen..].lines().map(line => copy line)
}

fn start_screen() -> HostProcess {
  screen = start_command("b serve")
  wait(1s)
  expect screen.stdout().starts_with(`{"event":"board","pages":{"1":{"name":"Home","rows":2,`)
  screen
}

fn limit_watches(most: Int) {
  main_host().edit_disk(disk => { disk.max_watches = most })
}

type Happening = helper_edit | screen_edit | tidy | new_folder | restore | no_watches | watches
type Happenings = List<Happening> where it.size <= 6

test "the screen's edits are saved, in episodes of their own" {
  with_board(() => {
    screen = start_screen()
    events = touch(screen, `{"do":"move","button":1,"to":{"page":2,"row":2,"column":2}}`)
    expect events.size == 2 and events[0] == `{"event":"saved","episode":2}`
    expect events[1].contains(`"1":{"place":{"page":2,"row":2,"column":2},"label":"yes"}`)
    expect touch(screen, `{"do":"record","button":2,"sound":"bm8h"}`)[0] == events[0]
    expect has_recording("no!")
    expect touch(screen, `{"do":"relabel","button":2,"label":"no"}`) == [`{"event":"unchanged"}`]
    screen.close_input()
    expect screen.wait_for_exit(1s) == 0 and output_of("history").contains("on the screen")
  })
}

test "a bad request is refused, and the screen carries on" {
  with_board(() => {
    screen = start_screen()
    for request in [
      `{"do":"remove","button":3}`,
      `{"do":"record","button":4,"suond":"bm8h"}`,
      `{"do":"add","label":" ","at":{"page":1,"row":2,"column":1}}`,
      `{"do":"add","label":"x","at":{"page":1,"row":0,"column":1}}`,
      `{"do":`,
    ] {
      events = touch(screen, request)
      expect events.size == 1 and events[0].starts_with(`{"event":"refused","reason":"`)
    }

    expect touch(screen, `{"do":"remove","button":1}`)[0] == `{"event":"saved","episode":2}`
  })
}

test "the screen is told which buttons are hidden, and can hide and unhide them" {
  with_hidden_milk(() => {
    _ = output_of("undo 2 --confirm a24a6a26")
    up_to_milks_end = `{"event":"board","pages":{"1":{"name":"Home","rows":2,"columns":3}},`
      + `"buttons":{"1":{"place":{"page":1,"row":1,"column":1},"label":"yes"},`
      + `"2":{"place":{"page":1,"row":2,"column":2},"label":"tea"},`
      + `"3":{"place":{"page":1,"row":1,"column":3},"label":"no"},`
      + `"4":{"place":{"page":1,"row":1,"column":2},"label":"milk",`
      + `"recording":"8825e76530f87ff5c737b3254c6936bc0a90bba3a10a91bbba739268208d378a"`
    (hidden, visible) = (up_to_milks_end + `,"hidden":true}}}`, up_to_milks_end + `}}}`)
    saved = `{"event":"saved","episode":6}`

    screen = start_screen()
    expect screen.stdout() == "{hidden}\n"
    expect touch(screen, `{"do":"unhide","button":4}`) == [saved, visible]
    expect touch(screen, `{"do":"hide","button":4}`) == [saved, hidden]
    expect touch(screen, `{"do":"hide","button":4}`) == [`{"event":"unchanged"}`]
    expect touch(screen, `{"do":"unhide","button":9}`)
      == [`{"event":"refused","reason":"button 9 isn't on the board"}`]
  })
}

test "a helper's undo reaches the screen, even after a tidy has replaced the journal" {
  with_board(() => {
    screen = start_screen()
    expect events_during(screen, () => { _ = output_of("tidy --keep-days 0") }).is_empty()
    expect not touch(screen, `{"do":"remove","button":4}`)[1].contains("tea")
    events = events_during(screen, () => { _ = output_of(confirming("undo 2")) })
    expect events.size == 1 and events[0].contains(`"label":"tea"`)
  })
}

test "damage leaves the user a board to speak with, and a restored backup is picked up" {
  with_board(() => {
    backup = journal_text()
    write_file("b/journal", backup.replace(`"tea"`, `"tee"`))
    screen = start_screen()
    expect screen.stdout().contains(`{"event":"trouble","reason":"line 5 of the journal is damaged`)
    expect touch(screen, `{"do":"remove","button":1}`)[0].starts_with(`{"event":"failed"`)
    write_file("b/journal", backup)
    expect touch(screen, `{"do":"remove","button":1}`).has(`{"event":"saved","episode":2}`)
  })
}

test "a line that's taken out of the journal leaves the user a board to speak with" {
  with_board(() => {
    // Line 5 adds "tea", and line 6 gives it a recording.
    lines = journal_text().lines().map(line => "{line}\n")
    write_file("b/journal", lines[..4].join("") + lines[5])
    screen = start_screen()
    expect screen.stdout().contains(`"label":"Drinks"`)
    expect screen.stdout().contains(`{"event":"trouble","reason":"line 5 of the journal is damaged`)
    expect saver("tidy").exit_code == 3 and has_recording("tea, please")
  })
}

test "the screen is told of trouble when the journal is cut short under it" {
  with_board(() => {
    screen = start_screen()
    whole = journal_text()
    events = events_during(screen, () => write_file("b/journal", whole[..whole.size - 9]))
    expect events.size == 2 and not events[0].contains("recording")
    expect events[1].starts_with(`{"event":"trouble","reason":"line 6 of the journal is unfinished`)
  })
}

test "the screen isn't troubled by a lost newline, and keeps the edit before it" {
  with_board(() => {
    screen = start_screen()
    expect events_during(screen, remove_last_newline).is_empty()
    if each(false, true) { _ = output_of("relabel 1 ja") }
    wait(1s)
    for id in [1, 2] {
      events = touch(screen, "\{\"do\":\"remove\",\"button\":{id}}")
      expect events.size == 2 and events[0] == `{"event":"saved","episode":2}`
      expect events[1].contains(recording_name("tea, please"))
    }

    expect not screen.stdout().contains("trouble") and output_of("show").contains("[4 tea ♪]")
  })
}

test "with no inotify watch left, the screen still gets its board and saves its edits" {
  with_board(() => {
    limit_watches(0)
    screen = start_screen()
    expect touch(screen, `{"do":"remove","button":1}`)[0] == `{"event":"saved","episode":2}`
    screen.close_input()
    expect screen.wait_for_exit(1s) == 0
    expect screen.stderr()
      == "saver: can't watch \"b\": too many files are open. It will be checked every second instead\n"
  })
}

test "whenever the watches run out, the screen has each new board within 2 seconds" (
  happenings: Happenings,
  first_watches: u8,
  is_chatty: Bool,
) {
  with_board(() => {
    backup = journal_text()
    limit_watches(first_watches % 3)
    screen = start_screen()
    var label = "yes"
    for step, happening in happenings {
      match happening {
        :helper_edit => {
          label = "helper{step}"
          _ = output_of("relabel 1 {label}")
        }
        :screen_edit => {
          label = "screen{step}"
          screen.type_text("\{\"do\":\"relabel\",\"button\":1,\"label\":\"{label}\"}\n")
        }
        :tidy => _ = output_of("tidy --keep-days 0")
        :new_folder => write_file("b/notes {step}/mine", "")
        :restore => {
          label = "yes"
          write_file("copy/journal", backup)
          restore("spoiled {step}")
        }
        :no_watches => limit_watches(0)
        :watches => limit_watches(100)
      }

      // Input that isn't a whole request mustn't put off the next look.
      for _ in 0..10 {
        if is_chatty { screen.type_text("\n") }
        wait(200ms)
      }

      shown = screen.stdout().lines().last_where(line => line.contains(`"board"`)) else ""
      expect shown.contains("\"label\":\"{label}\"") and output_of("show").contains("[1 {label}]")
    }

    screen.close_input()
    expect screen.wait_for_exit(1s) == 0

    // There's no folder between a restore's two moves.
    for trouble in screen.stdout().lines().filter(line => line.contains(`"trouble"`)) {
      expect happenings.has(:restore) and trouble.contains(Problem.no_board.text())
    }

    warnings = screen.stderr().lines().size
    expect warnings <= 1
    if first_watches % 3 == 0 { expect warnings == 1 }
  })
}
