// Turns a text into the tokens in which values are read. These are the steps, in order:
// 1. marks.stet takes out pairs of marks. That's first, since one may stand inside a token, as in
//    1,**500**, or hide the lower case that starts a line.
// 2. tokens.stet joins the lines that start in lower case, and splits the text. Terms and sentence
//    difficulty take only this step.
// 3. dates.stet takes out the full stop in "Oct.", so that "3 Oct.⏎2027" can be read as one date.
// 4. lines.stet takes out the other breaks that only wrap a sentence. That's last, since it judges
//    them by reading the values around them.
import ./dates
import ./lines
import ./marks
import ./tokens { Tokens }

pub fn prepare(text: Str) -> Tokens { rejoined(split(text)) }

// The same, but none if no word `is_wanted`. That's known before the slow steps, which take out no
// words.
pub fn prepare_if_any(text: Str, is_wanted: fn(Str) -> Bool) -> Tokens? {
  tokens = split(text)
  if tokens.positions_where(at => is_wanted(tokens.text(at))).is_empty() { return none }
  rejoined(tokens)
}

fn split(text: Str) -> Tokens { Tokens(marks.removed(text)) }

fn rejoined(take tokens: Tokens) -> Tokens { lines.without_wraps(dates.without_stops(tokens)) }

// Whether this is a break, a mark or a stop of the kinds that those steps take out, but was left
// in, since it may mean something where it stands.
pub fn is_leftover(tokens: Tokens, at: Int) -> Bool {
  lines.is_single_break(tokens, at) or marks.is_stray(tokens, at) or dates.is_short_stop(tokens, at)
}
