import ./requests { AddPage, Link, Record, RemovePage, RenamePage, Request, SetPicture }
import ./samples {
  at, drinks, hide, link, move, perform, relabel, small_board, small_history, story, tea, unhide,
  yes,
}

fn described(request: Request) -> List<Text> {
  var history = small_history()
  perform(edit history, request) catch _ { panic("the request is allowed") }
  Names.of(history).describe(history.edits[0].delta)
}

test "each kind of change is put in words" {
  expect described(move(tea, at(1, 2, 2)))
    == [`move button 4 "tea" from 2:1,1 (Drinks) to 1:2,2 (Home)`]
  expect described(relabel(tea, "chai")) == [`relabel button 4 "tea" as "chai"`]
  expect described(:picture(SetPicture { button: tea, picture: "cup" }))
    == [`give button 4 "tea" the picture "cup"`]
  expect described(:record(Record { button: tea, sound: copy "abc".bytes }))
    == [`give button 4 "tea" the recording ba7816bf`]
  expect described(:link(Link { button: yes, opens: drinks }))
    == [`have button 1 "yes" open page 2 "Drinks"`]
  expect described(:rename_page(RenamePage { page: drinks, name: "Cups" }))
    == [`rename page 2 "Drinks" to "Cups"`]
  expect described(:add_page(AddPage { name: "Pain", door: at(1, 2, 1) }))
    == [`add page 3 "Pain"`, `add button 5 "Pain" at 1:2,1 (Home), to open page 3 "Pain"`]
}

test "hiding and unhiding come after a button's other lines" {
  history = story([hide(yes), link(yes, drinks), relabel(tea, "chai")], [unhide(yes)])
  lines = history.episodes().map(span => Names.of(history).describe(history.net_change(span)))
  expect lines == [
    [
      `have button 1 "yes" open page 2 "Drinks"`,
      `hide button 1 "yes"`,
      `relabel button 4 "tea" as "chai"`,
    ],
    [`unhide button 1 "yes"`],
  ]
}

test "a page that has been removed keeps its name" {
  expect described(:remove_page(RemovePage { page: drinks })) == [
    `remove page 2 "Drinks"`,
    `remove button 3 "Drinks" from 1:1,3 (Home)`,
    `remove button 4 "tea" from 2:1,1 (Drinks)`,
  ]
}

test "a label can't add a line or steer the terminal" {
  expect described(relabel(tea, "a\n\u{1b}[2J")) == [`relabel button 4 "tea" as "a��[2J"`]
}

test "a board is drawn as grids" {
  expect draw(small_board()) == """
    Page 1 "Home"
       1        2       3
    1  [1 yes]  [2 no]  [3 Drinks →2]
    2  .        .       .

    Page 2 "Drinks"
       1        2
    1  [4 tea]  .
    2  .        .

    """
}
