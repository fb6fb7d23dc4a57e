// An edition as one student sees it.
import json { Json }
import markup
import ./layout { Block }
import ./text/terms { key }

// A block that's tucked away is still there, for the student to open.
pub data Part { block: Block, is_tucked_away: Bool }
pub Part is Json

pub fn for_reader(blocks: [Block], known: Set<Text>) -> List<Part> {
  // Whatever a student knows, they get every block, in order.
  claim result.map(part => part.block) == blocks
  claim every part in result {
    part.is_tucked_away == (part.block is :explanation(it) and known.has(key(it.term)))
  }

  blocks.map(block => Part {
    block,
    is_tucked_away: block.explains() is some(term) and known.has(term),
  })
}

// Short lines of well-spaced type on a tinted ground, which many dyslexic readers find easier.
const style: Html = embed "sheet_style.html"

// A page that needs no other file, so a student can save it or print it.
pub fn as_page(title: Str, parts: [Part]) -> Html {
  body = parts.map(part => part.html())
  """
    <!doctype html><html lang="en"><meta charset="utf-8">
    <meta name="viewport" content="width=device-width, initial-scale=1">
    <title>{title}</title>{style}<main>{body}</main></html>
    """
}

fn Part.html(self) -> Html {
  match @block {
    :title(heading) => "<h1>{heading.text}</h1>"
    :passage(passage) => "<p>{passage.text}</p>"
    :explanation(it) =>
      "<details open={not @is_tucked_away}><summary>{it.term}</summary><p>{it.text}</p></details>"
  }
}
