// Decides whether one text is fairly quoted from another.
import ./facts { Facts, facts_in }
import ./tokens { Tokens }

pub type Quotable { wording: Text, facts: Facts }

pub fn Quotable.new(text: Str) -> Quotable {
  Quotable { wording: wording(text), facts: facts_in(text) }
}

// A quote has the same words in the same order, and doesn't cut through a value, as "five pages"
// does in "at most twenty-five pages".
pub fn Quotable.has(self, quote: Str) -> Bool {
  @wording.contains(wording(quote))
    and facts_in(quote).all((fact, _) => fact is :word(_) or @facts.has(fact))
}

// The tokens, with a space on both sides of each.
fn wording(text: Str) -> Text {
  tokens = Tokens(text.trim())
  var spaced = " "
  for at in 0..tokens.size() { spaced.add("{tokens.text(at)} ") }
  spaced
}
