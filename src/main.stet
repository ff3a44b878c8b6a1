// saver FOLDER COMMAND
//
// Exits with 1 if the command is refused, 2 if the command line is wrong, and 3 if the disk fails
// or the board's files are damaged.
import cli
import io
import system
import zone
import ./boards { ButtonId, PageId }
import ./choices { Choice }
import ./commands
import ./folders
import ./options { Command, Options }
import ./problems { Problem }
import ./recordings
import ./requests {
  Add, AddPage, Hide, Link, Move, Record, Relabel, Remove, RemovePage, RenamePage, Request,
  SetPicture, Swap, Unhide,
}
import ./screen
import ./store
import ./syncing
import ./turns
import ./wording { Refused }

// A backup may be put at the board's path at any moment, so no file is changed by its path, only
// through a folder that's held open.
claim never uses files except [
  files.read,
  io.make_private_folders,
  io.lock,
  io.Folder.open_to_edit,
  io.Folder.make_folders,
  io.Folder.open_appender,
  io.Folder.open_to_write,
  io.Folder.remove,
  io.Folder.rename,
  io.Folder.save,
  io.Folder.save_new,
  io.Folder.sync,
  io.Appender.add,
  io.Appender.cut_to,
  io.Appender.sync,
  io.Appender.into_bookmark,
]

claim never uses io.make_private_folders except [store.create]
claim never uses io.Folder.open_to_edit except [folders.Folder.hold]

// The only deletions are of recordings whose last episode `tidy` has forgotten, of half-written
// files, and of the marker for a sync. Only unneeded recordings are set aside.
claim never uses io.Folder.remove except [
  recordings.delete,
  folders.Folder.clear_half_written,
  syncing.clear_marker,
]

claim never uses io.Folder.rename except [recordings.set_aside]
claim never uses io.Folder.open_to_write except [syncing.set_marker]
claim never uses io.Appender.add except [turns.Turn.commit]
claim never uses io.Appender.cut_to except [turns.Turn.drop_torn_end]
claim never uses recordings.delete except [turns.Turn.tidy]
claim never uses turns.Turn.tidy except [commands.tidy]

fn run(folder: Path, command: Command) {
  request: Request = match command {
    :init(grid) => return commands.init(folder, grid.rows, grid.columns)
    :show => return commands.show(folder)
    :history(search) => return commands.list_history(folder, search.about, search.screen)
    :undo(list, undo) => {
      leave = Set.of(undo.leave.flat_map(buttons => copy buttons.ids))
      choice = Choice { items: list.items, only_screen: undo.screen, leave }
      overflow = PageId(undo.overflow)
      code = undo.confirm else return commands.preview_undo(folder, choice, overflow)
      return commands.undo(folder, choice, overflow, code)
    }
    :tidy(tidy) => return commands.tidy(folder, 24h * tidy.keep_days)
    :check => return commands.check(folder)
    :serve => return screen.serve(folder)
    :add(label, cell, look) => :add(Add { label, at: cell.place, picture: look.picture })
    :move(button, cell) => :move(Move { button: ButtonId(button), to: cell.place })
    :swap(button, other) => :swap(Swap { button: ButtonId(button), other: ButtonId(other) })
    :relabel(button, label) => :relabel(Relabel { button: ButtonId(button), label })
    :picture(button, picture) => :picture(SetPicture { button: ButtonId(button), picture })
    // The sound is read before the lock is taken, since it may be coming from a microphone.
    :record(button, file) => :record(Record { button: ButtonId(button), sound: read_sound(file) })
    :silence(button) => :record(Record { button: ButtonId(button), sound: none })
    :link(button, page) => :link(Link { button: ButtonId(button), opens: page.map(n => PageId(n)) })
    :hide(button) => :hide(Hide { button: ButtonId(button) })
    :unhide(button) => :unhide(Unhide { button: ButtonId(button) })
    :remove(button) => :remove(Remove { button: ButtonId(button) })
    :add_page(name, cell, grid) =>
      :add_page(AddPage { name, door: cell.place, rows: grid.rows, columns: grid.columns })
    :rename_page(page, name) => :rename_page(RenamePage { page: PageId(page), name })
    :remove_page(page) => :remove_page(RemovePage { page: PageId(page) })
  }

  commands.perform(folder, request)
}

fn read_sound(file: cli.FileOrDash) -> List<u8> {
  io.reader_or_stdin(file.path()).read_all() catch e { fail Refused { reason: "{e}" } }
}

fn report(exit_code: u8, message: Str) -> u8 {
  io.report(exit_code, "saver: {system.unquoted_line(message)}")
}

fn main() -> u8 {
  Options { folder, command } = cli.read<Options>("saver") catch e { return cli.report(e) }
  run(folder.path(), command) catch failure {
    return match failure {
      Refused(refused) => report(1, refused.reason)
      Problem(problem) =>
        report(if problem is :no_board | :already_a_board { 1 } else { 3 }, problem.text())
      zone.UnknownZone(e) => report(2, "{e}")
      io.Error(e) => report(3, "{e}")
    }
  }

  0
}
