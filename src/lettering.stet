// Measures words in Helvetica or Arial, which have the same widths, and shortens them to fit.
import unicode

// `size` is in pixels.
pub data Font { size: Int, is_bold: Bool }

// Helvetica's letters are a whole number of eighteenths of its size wide.
const units_per_em = 18

const regular_widths: List<(Int, Text)> = [
  (3, "'"),
  (4, "ijl’łіι"),
  (5, " !,./:;I[\\]ft|ıІΙ"),
  (6, "\"()-`r\{}"),
  (7, "*г"),
  (8, "^зкт"),
  (9, "Jcksvxyzсухчьэ"),
  (10, "#$0123456789?L_abdeghnopqu–ŁГКабвеинопрця"),
  (11, "+<=>FTZ~øßЗТУдлъ"),
  (12, "&ABEKPSVXYАБВДЕЛРХЧЬжм"),
  (13, "CDHNRUwИНПСЦЭЯы"),
  (14, "GOQØОФЪшюω"),
  (15, "MmМфщΜ"),
  (16, "%æШЫ"),
  (17, "WœЖЩ"),
  (18, "@…—ÆŒЮ"),
]

const bold_widths: List<(Int, Text)> = [
  (4, "'"),
  (5, " ,./I\\ijl|’łıІіΙι"),
  (6, "!()-:;[]`ft"),
  (7, "*r\{}г"),
  (9, "\"zзкт"),
  (10, "#$0123456789J_aceksvxy–Гаесухчэ"),
  (11, "+<=>?FLTZ^bdghnopqu~øßŁЗКТУбвдилнопрцья"),
  (12, "EPSVXYЕРХ"),
  (13, "&ABCDHKNRUАБВДИЛНПСЦЧЬЭЯжмъ"),
  (14, "GOQwØО"),
  (15, "MМФшщыюΜω"),
  (16, "%mæЖЪф"),
  (17, "Wœ"),
  (18, "@…—ÆŒШЩЫ"),
  (19, "Ю"),
]

// In pixels. It's never 0, which a browser would take to mean any width at all.
pub fn Font.width(self, words: Str) -> Int {
  var units = 0
  for letter in unicode.graphemes(words) { units += @units(letter) }
  max((units * @size).ceil_div(units_per_em), 1)
}

// An accent takes no room. A letter that isn't listed gets the usual width for its kind.
fn Font.units(self, letter: Str) -> Int {
  base = unicode.nfd(letter).char_list()[0]
  bare = "{base}"
  for (units, letters) in if @is_bold { bold_widths } else { regular_widths } {
    if letters.contains(bare) { return units }
  }

  if unicode.char_width(base) == 2 or unicode.category(base) is :control { return units_per_em }
  if unicode.is_upper(base) { 13 } else { 10 * unicode.display_width(letter) }
}

// Returns the words if they fit in `room` pixels, or else as many letters as do with an ellipsis.
pub fn Font.fit(self, words: Str, room: Int) -> Text {
  require @width("…") <= room
  claim @width(result) <= room
  claim if @width(words) <= room { result == words } else { result.ends_with("…") }

  if @width(words) <= room { return words }

  var kept = "", shortened = "…"
  for letter in unicode.graphemes(words) {
    kept.add(letter)
    if letter == " " or @units(letter) == 0 { continue }

    longer = "{kept}…"
    if @width(longer) > room { break }
    shortened = longer
  }

  shortened
}
