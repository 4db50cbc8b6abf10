// Reads the parts of a screen back from its text.
import ../look

// Whether a line has these words in a row, however widely they're spaced.
pub fn shows(screen: Str, words: Str) -> Bool {
  screen.lines().any(line => line.words().list().join(" ").contains(words))
}

// Each colleague's total in the table.
pub fn totals_on(screen: Str) -> List<Str> {
  rest = screen.cut_text("Minutes outside/year").1 else panic("the totals are hidden")
  rest.lines()[0].words().filter(word => not word.starts_with("■"))
}

// What a cell in the first row says, as in "Sun 01:30 2nd", in a table of four colleagues.
pub fn time_in_cell(screen: Str, column: Size) -> Text {
  left_edge = look.margin_width + 14 * column
  [time, date] = screen.lines()[5..7].map(line => {
    line.pad_end(80).char_list()[left_edge..left_edge + 14].map(char => "{char}").join("")
  }) else panic("a row has two lines")

  suffix = ["1st", "2nd"].first_where(word => time.contains(word)).map(word => " {word}") else ""
  "{date.trim()[..3]} {time.trim()[..5]}{suffix}"
}

// The message above the two lines of keys.
pub fn status_text(screen: Str) -> Str { screen.lines().last_items(3)[0].trim() }

// The words on each line inside the dialog.
pub fn dialog_lines(screen: Str) -> List<List<Str>> {
  screen.lines().filter_map(line => (try line.split_text("│").get(1)).words().list())
}

// The rest of the dialog's line that begins with this word.
pub fn dialog_line(screen: Str, label: Str) -> List<Str> {
  line = dialog_lines(screen).first_where(words => words.first() == label) else panic("no {label}")
  copy line[1..]
}
