// Reads the program's output back as a student would, so that tests can check what's on the page.

// The rows of each printed table whose header is `header`. Cells are two or more spaces apart.
pub fn tables(printed: Str, header: [Text]) -> List<List<List<Text>>> {
  printed.split_text("\n\n").list().filter_map(section => {
    rows = section.lines().map(cells)
    start = try rows.find_where(row => row == header)
    copy rows[start + 1..]
  })
}

fn cells(line: Str) -> List<Text> {
  line.split_text("  ").filter(cell => not cell.is_blank()).map(cell => "{cell.trim()}")
}

// What's printed beside a name in the summary at the top.
pub fn figure(printed: Str, name: Str) -> Text? {
  (summary, _) = printed.cut_text("\n\n")
  row = try summary.lines().map(cells).first_where(each => each[0] == name)
  row[1]
}

pub fn number(cell: Str) -> Int { cell.to_int() else panic("{cell} is a whole number") }
