// Syncs the journal. What a failed sync has lost still reads back until the power goes, and no
// later sync saves it. So a marker stays in the folder unless the sync is seen to work.
import io
import ./folders { Folder }

const marker = "journal.syncing"  // It needn't outlast a power cut.

pub fn sync(folder: Folder, edit log: io.Appender) {
  set_marker(folder)
  log.sync()
  clear_marker(folder)
}

// Only a new copy of the journal is sure to reach the disk.
pub fn recover_from_failed_sync(folder: Folder) {
  if not folder.files.exists(marker) { return }
  folder.files.save(folder.journal, folder.files.read(folder.journal))
  clear_marker(folder)
}

fn set_marker(folder: Folder) { _ = folder.files.open_to_write(marker, durable: false) }
fn clear_marker(folder: Folder) { folder.files.remove(marker, durable: false) }
