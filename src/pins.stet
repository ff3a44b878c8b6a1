// What a draft has to keep, or add, for every page to have a way to it.
import ./boards { ButtonId }
import ./mistakes { Door }

pub type Firmness =
  | kept  // The door goes on leading to the same page.
  | held  // It doesn't go back to another page either.

// The held doors are listed again because they're loosened in their own order. Another order would
// change some repairs, and so their codes.
pub type Pins {
  pub readonly doors: Set<ButtonId> = Set(),  // Those of today's that are kept or held.
  pub readonly held: Set<ButtonId> = Set(),
  pub readonly new_doors: Map<ButtonId, Door> = Map(),
}
  claim every id in @held { @doors.has(id) }

pub fn Pins.new() -> Pins { Pins {} }

// A held door counts twice, so loosening it lowers this too.
pub fn Pins.count(self) -> Int { @doors.size + @held.size + @new_doors.size }

pub spec fn Pins.is_empty(self) -> Bool {
  @doors.is_empty() and @held.is_empty() and @new_doors.is_empty()
}

// Pins one of today's doors at least this firmly.
pub fn Pins.pin(edit self, door: ButtonId, firmness: Firmness) {
  @doors.add(door)
  if firmness is :held { @held.add(door) }
}

pub fn Pins.add_new_door(edit self, id: ButtonId, door: Door) { @new_doors[id] = door }

// Leaves a held door only kept.
pub fn Pins.loosen(edit self, door: ButtonId) { @held.swap_remove(door) }

// Takes out any pin on one of today's doors, or else a new door.
pub fn Pins.remove(edit self, door: ButtonId) {
  @doors.swap_remove(door)
  @held.swap_remove(door)
  @new_doors.swap_remove(door)
}
