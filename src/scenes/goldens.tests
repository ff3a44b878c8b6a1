// Journals with fixed dates, whose previews and codes can be written out in a test.

// "tea" is added in episode 1, and moved in episode 2.
pub const tea_moved: [u8] = embed "../golden/tea_moved.journal"

// Episode 2 moves "yes", "no" and "tea" from the first row to the second.
pub const three_buttons_moved: [u8] = embed "../golden/three_buttons_moved.journal"

// "tea" gets "an old take" in episode 1, and is removed in episode 2. Episode 3 adds "milk".
pub const recorded_tea_removed: [u8] = embed "../golden/recorded_tea_removed.journal"

// "tea" is removed in episode 2. In episode 3, "milk" is added in its cell and given a recording.
pub const milk_in_teas_cell: [u8] = embed "../golden/milk_in_teas_cell.journal"

// "tea" is removed in episode 2, brought back, recorded anew, relabeled "chai", and removed again.
pub const tea_removed_twice: [u8] = embed "../golden/tea_removed_twice.journal"

// The screen made episodes 2, 4 and 6. A helper recorded "help" anew in 3, and added "milk" in 5.
pub const month_of_slips: [u8] = embed "../golden/month_of_slips.journal"

// Episode 2 adds a button and episode 4 removes it. The page is then filled.
pub const slips_that_cancel: [u8] = embed "../golden/slips_that_cancel.journal"

// Episodes 2 and 4 are slips. "yes" is moved on purpose between them, and "milk" is added after.
pub const page_removed_in_second_slip: [u8] = embed "../golden/page_removed_in_second_slip.journal"

// Episode 2 adds Drinks, a helper puts "tea" on it, and episode 4 drags its door to Food.
pub const new_door_dragged: [u8] = embed "../golden/new_door_dragged.journal"

// Episode 2 unhides "thirsty", which opens Drinks, and drags it to Food. Episode 3 removes the
// other door to Drinks.
pub const unhidden_door_dragged: [u8] = embed "../golden/unhidden_door_dragged.journal"

// Home has two cells. Episode 2 removes "tea" from one, and episode 3 puts "milk" there. The other
// has the door to Food, which is empty.
pub const home_filled: [u8] = embed "../golden/home_filled.journal"

// Episode 2 removes Drinks, whose door stays since it says "thirsty". Episode 3 removes that door.
pub const speaking_door_removed: [u8] = embed "../golden/speaking_door_removed.journal"

// "tea" says "tea, please". Episode 2 moves it, 3 moves it back, and 4 makes the first move again.
pub const tea_moved_back_and_forth: [u8] = embed "../golden/tea_moved_back_and_forth.journal"

pub fn first_lines(journal: [u8], count: Int) -> Text {
  journal.utf8_lossy().lines()[..count].map(line => "{line}\n").join("")
}
