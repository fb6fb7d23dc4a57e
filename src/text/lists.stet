// Finds the lines that are items of a list.
import ./grammar
import ./numbers
import ./tokens { Tokens }

// What may start an item, such as "2." or "(b)". `style` is the same all through one list.
data Marker { at: Int, style: Text, name: Text }

// Where each item starts. A bullet always starts one. A wrapped sentence may also put "5." at the
// start of a line, so that only counts if the list has a 4 before it or a 6 after it.
pub fn item_starts(tokens: Tokens) -> Set<Int> {
  var starts = Set<Int>(), last_by_style = Map<Text, Marker>()
  for at in 0..tokens.size() {
    if tokens.text(at - 1) is not "" | "\n" { continue }
    if is_bullet(tokens, at) { starts.add(at) }
    marker = marker_at(tokens, at) else continue
    if last_by_style.get(marker.style) is some(last) and comes_next(last.name, marker.name) {
      starts.extend([last.at, at])
    }

    // A quote may take in just the first item, after a heading such as "Questions".
    if marker.name == "1" and grammar.is_plural(tokens, at - 2) { starts.add(at) }

    last_by_style[marker.style] = marker
  }

  starts
}

fn is_bullet(tokens: Tokens, at: Int) -> Bool {
  tokens.text(at) is "•" | "·" | "◦" | "▪"
    or (tokens.text(at) is "-" | "—" | "*" | "+" and not tokens.is_joined(at + 1))
}

// Whether the line before this one, or the line after it, starts with a dash.
pub fn is_among_dashes(tokens: Tokens, at: Int) -> Bool {
  var earlier = at - 1, later = at + 1
  while tokens.text(earlier - 1) is not "" | "\n" { earlier -= 1 }
  while tokens.text(later - 1) is not "" | "\n" { later += 1 }
  tokens.text(earlier) == "-" or tokens.text(later) == "-"
}

fn marker_at(tokens: Tokens, at: Int) -> Marker? {
  name_at = tokens.skip(at, "(")
  (name, closing) = (tokens.text(name_at), tokens.text(name_at + 1))
  has_item = tokens.text(name_at + 2) is not "" | "\n" | "and" | "or" | ","
  if closing is not "." | ")" or not has_item { return none }
  kind = if tokens.kind(name_at) is some(:figures) { "1" } else { "a" }
  Marker { at, style: "{if name_at > at { "(" } else { "" }}{kind}{closing}", name }
}

// A list is only followed as far as x, though a part's numeral may be higher.
const highest_numeral = 10

fn comes_next(last: Str, name: Str) -> Bool {
  if numbers.digits(name) is some(number) { return numbers.digits(last) == number - 1 }
  (numbers.roman(name.upper_ascii()) is some(number)
      and number <= highest_numeral
      and numbers.roman(last.upper_ascii()) == number - 1)
    or (last.size == 1 and name.size == 1 and Int(name[0]) - Int(last[0]) == 1)
}
