// Why a repair ends.
part of repairs

// Each of today's buttons is pinned at most once, and held at most once. A page gets at most one
// new door that isn't on the overflow page, and one that is.
spec fn pins_left(pins: Pins, board: Board, mistake: Mistake, overflow: PageId) -> Int {
  board.buttons.entry_list().count(entry => not pins.doors.has(entry.key))
    + board.buttons.entry_list().count(entry => not pins.held.has(entry.key))
    + mistake.pages.entry_list().count(entry => not has_door(pins, entry.key))
    + mistake.pages.entry_list().count(entry => not has_door_on(pins, entry.key, overflow))
}

spec fn has_door(pins: Pins, page: PageId) -> Bool {
  any _, door in pins.new_doors { door.page == page }
}

spec fn has_door_on(pins: Pins, page: PageId, on: PageId) -> Bool {
  any _, door in pins.new_doors { door.page == page and door.place.page == on }
}

proof fn door_is_progress(
  was: Pins,
  now: Pins,
  door: ButtonId,
  board: Board,
  mistake: Mistake,
  overflow: PageId,
) {
  require board.buttons.has(door)
  require now.doors.has(door) and not was.doors.has(door)
    or now.held.has(door) and not was.held.has(door)
  require identical(was.new_doors, now.new_doors), every id in was.doors { now.doors.has(id) }
  require every id in was.held { now.held.has(id) }
  claim pins_left(now, board, mistake, overflow) < pins_left(was, board, mistake, overflow)
}

proof fn new_door_is_progress(
  was: Pins,
  now: Pins,
  id: ButtonId,
  door: Door,
  board: Board,
  mistake: Mistake,
  overflow: PageId,
) {
  require mistake.pages.has(door.page),
    now.new_doors.get(id) == door,
    not has_door_on(was, door.page, overflow)
  require door.place.page == overflow or not has_door(was, door.page)
  require identical(was.doors, now.doors),
    identical(was.held, now.held),
    every key, kept in was.new_doors { now.new_doors.get(key) == kept }
  claim pins_left(now, board, mistake, overflow) < pins_left(was, board, mistake, overflow)
}
