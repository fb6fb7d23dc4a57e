// An edition as one student sees it.
import json { Json }
import ./layout { Block }
import ./text/terms { key }

// A block that's tucked away is still there, for the student to open.
pub data Part { block: Block, is_tucked_away: Bool }
pub Part is Json

pub fn for_reader(blocks: [Block], known: Set<Text>) -> List<Part> {
  // Whatever a student knows, they get every block, in order.
  claim result.map(part => part.block) == blocks
  claim every part in result {
    part.is_tucked_away == (part.block is :explanation(it) and known.has(key(it.term)))
  }

  blocks.map(block => Part {
    block,
    is_tucked_away: block.explains() is some(term) and known.has(term),
  })
}
