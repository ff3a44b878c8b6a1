// The recordings' files. Each is saved, checked, set aside and deleted only here.
import io
import ./boards { Recording }
import ./folders { Folder }
import ./histories { History }
import ./journals { Journal, records }
import ./requests { recording_name }
import ./retention

// Any other files there are left alone.
pub fn stored(folder: Folder) -> List<Text> {
  folder.names_in(folder.recordings).filter(name => Recording.of(name) is not none)
}

pub fn save(folder: Folder, sound: [u8]) {
  folder.files.make_folders(folder.recordings, mode: 0o700)
  folder.files.save(folder.recording(recording_name(sound)), sound)
}

// Reads each recording that the history needs, and returns those that are missing or whose sound
// has changed.
pub fn faulty(folder: Folder, history: History) -> List<Text> {
  var found = List<Text>()
  for name in retention.needed_recordings(history) {
    sound = folder.read_sound(folder.recording(name)) catch io.Error { reason: :missing, .. } { [] }
    if recording_name(sound) != name { found.push(name) }
  }

  found
}

// Lines that are torn or lost may have named any recording that the history doesn't. Returns how
// many there were.
pub fn set_aside_unneeded(folder: Folder, history: History) -> Int {
  claim if succeeds {
    any stored(_) returned names {
      every found in names {
        retention.refers_to(history, found) or set_aside(name: found) returned _
      }
    }
  }

  needed = retention.needed_recordings(history)
  unneeded = stored(folder).filter(name => not needed.has(name))
  if not unneeded.is_empty() { folder.files.make_folders(folder.set_aside, mode: 0o700) }

  // A run that was killed may have left that folder, or its moves, unsynced. A power cut would then
  // lose a recording, or put it back.
  folder.files.sync()
  for done, name in unneeded {
    invariant every moved in unneeded[..done] { set_aside(name: moved) returned _ }

    set_aside(folder, name, history)
  }

  folder.files.sync(folder.set_aside)
  folder.files.sync(folder.recordings)
  unneeded.size
}

fn set_aside(folder: Folder, name: Str, history: History) {
  proved require not retention.refers_to(history, name)

  (from, to) = (folder.recording(name), folder.aside(name))
  if folder.files.exists(to) {
    // Only the same sound may be replaced. Otherwise one of the two isn't what its name says, and
    // that one gets its true name as a suffix.
    held = recording_name(folder.read_sound(to))
    arriving = recording_name(folder.read_sound(from))
    if held != name {
      folder.files.rename(to, folder.aside("{name}.{held}"))
    } else if arriving != name {
      return folder.files.rename(from, folder.aside("{name}.{arriving}"))
    }
  }

  folder.files.rename(from, to)
}

// Tells a helper that `count` recordings were set aside. `which` may say more about them.
pub fn describe_move(folder: Folder, count: Int, which: Str = "") -> Text {
  moved = count.with_noun("recording", "recordings")
  "moved {moved}{which} to {folder.files.name_of(folder.set_aside)}"
}

// Deletes those of the `forgotten` recordings that the history no longer needs, and returns how
// many there were. `saved` is all that the journal's file holds.
pub fn clear_forgotten(
  folder: Folder,
  forgotten: Set<Text>,
  history: History,
  saved: ProofOnly<List<u8>>,
) -> Int {
  proved require records(saved, history)

  needed = retention.needed_recordings(history)
  var cleared = 0
  for name in stored(folder) {
    if needed.has(name) or not forgotten.has(name) { continue }
    delete(folder, name, history, saved)
    cleared += 1
  }

  cleared
}

fn delete(folder: Folder, name: Str, history: History, saved: ProofOnly<List<u8>>) {
  proved require records(saved, history), not retention.refers_to(history, name)

  folder.files.remove(folder.recording(name))
}

// So whoever reads that file next can read all of it, and finds no need for the recording.
pub proof fn deleted_is_never_missed(saved: [u8], history: History, name: Str) {
  require saved.size <= Size.max_items()
  require records(saved, history), not retention.refers_to(history, name)
  claim not (Journal.read(saved) fails)
  claim if Journal.read(saved) returns journal {
    journal.ending is :clean and not retention.refers_to(journal.history, name)
  }
}
