// What a repair has to reverse.
import ./boards { Button, ButtonId, Page, PageId, Place }
import ./deltas { Change }

// A way to `page`, from a button at `place`.
pub data Door { page: PageId, place: Place }

pub data Mistake {
  pages: Map<PageId, Change<Page>> = Map(),
  buttons: Map<ButtonId, Change<Button>> = Map(),
  old_doors: List<Door> = [],  // Where a restored page's new door may go, best first.

  // For each button that goes back to a cell, the position in the history at which it left it. Of
  // two that left the same cell, the later one was put there after the other had gone, and gets it.
  left_at: Map<ButtonId, Size> = Map(),
}
