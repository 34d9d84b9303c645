// Helpers for using a page, and reading what it shows.
import test_tabs { BrowserTab, css }
import server/scenarios { becomes_true, wait }

with scenarios, test_tabs

// Presses this button of the question that's open.
pub fn answer(tab: BrowserTab, label: Str) { tab.click(css("dialog button", text: label)) }

// The open question, and the words beneath it.
pub fn question(tab: BrowserTab) -> List<Text> { tab.texts(css("dialog :is(h2, p)")) }

pub fn is_asking(tab: BrowserTab) -> Bool { tab.count(css("dialog")) > 0 }

// The page takes a question back, and says so, if the button that asked it has gone meanwhile.
pub fn answer_if_asked(tab: BrowserTab, label: Str) {
  if is_asking(tab) { answer(tab, label) }
}

// Lets the page show the news, and settle, since it drops a press on a button that has just moved.
pub fn watch() { wait(5s) }

pub fn soon_shows(tab: BrowserTab, text: Str) -> Bool {
  becomes_true(15s, () => tab.has_text(css("body"), text))
}

// A line for each row of the data table that this selector finds.
pub fn lines(tab: BrowserTab, selector: Str) -> List<Text> {
  cells = tab.texts(css("{selector} tbody td"))
  cells.chunks(tab.count(css("{selector} thead th"))).map(row => row.join(" | "))
}

// The squares that a drawn network's pipes run into, in the order of the alphabet.
pub fn piped_squares(tab: BrowserTab, kind: Str) -> Text {
  path = tab.attribute(css(".pipes.{kind} .main"), "d") else panic("it isn't drawn")
  var squares = List<Text>()
  for pipe in path.split('M') {
    (x, some(y)) = (pipe.cut('L').1 else continue).cut(' ') else continue
    (column, row) = ((x.to_int() else never) / 60, (y.to_int() else never) / 60)
    squares.push("{Char(u8('A' + column))}{row + 1}")
  }

  squares.sorted().join(" ")
}
