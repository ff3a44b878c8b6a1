// What a repair has to reverse.
import ./boards { Board, Button, ButtonId, Page, PageId, Place }
import ./deltas { Change }

// A way to `page`, from a button at `place`.
pub data Door { page: PageId, place: Place }

pub data Mistake {
  pages: Map<PageId, Change<Page>> = Map(),
  buttons: Map<ButtonId, Change<Button>> = Map(),
  old_doors: List<Door> = [],  // Where a restored page's new door may go, best first.

  // For each button that goes back to a cell, the position in the history at which it left it. Of
  // two that left the same cell, the later one was put there after the other had gone, and gets it.
  left_at: Map<ButtonId, Size> = Map(),

  // What one slip added, as that slip left it. If it has to stay, the newer slips still go.
  as_added: Board = Board { pages: Map() },
}

// Whether each change ends with what's on this board. Anything that has been changed again since
// was left out when the slips were reversed, so a repair needn't look for it.
pub spec fn Mistake.ends_at(self, board: Board) -> Bool {
  (every id, change in @pages { change.after == board.pages.get(id) })
    and every id, change in @buttons { change.after == board.buttons.get(id) }
}

// What a page that the mistake changed goes back to, if it's on the board at all afterward.
pub fn Mistake.old_page(self, id: PageId) -> Page? {
  (try @pages.get(id)).before else @as_added.pages.get(id)
}

pub fn Mistake.old_button(self, id: ButtonId) -> Button? {
  (try @buttons.get(id)).before else @as_added.buttons.get(id)
}
