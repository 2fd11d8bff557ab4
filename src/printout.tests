// Lines that the command often prints, and how to read its tables. It shares no code with what
// writes them.

pub const legend = "~ estimated, and never counted   ! doubtful, but used as recorded\n"

pub fn not_timed(line: Int, name: Str) -> Text {
  "race-replay: line {line}: check {name}: no time was recorded\n"
}

// The words in each row of a table, below its headings. The first table is number 1.
fn cells(output: Str, number: Int) -> List<List<Text>> {
  lines = output.split_text("\n\n").list()[number].lines()
  lines[1..].map(line => line.words().map(word => "{word}"))
}

// The words in each row of the result, or of the legs.
pub fn words(output: Str) -> List<List<Text>> { cells(output, 1) }

// The same rows, with one space between words.
pub fn rows(output: Str) -> List<Text> { words(output).map(row => row.join(" ")) }

// Each lane's column of splits.
pub fn columns(output: Str) -> List<List<Text>> {
  walls = cells(output, 2).map(row => copy row[2..])  // A wall's name is two words.
  List.filled_by(walls[0].size, index => walls.map(wall => wall[index]))
}
