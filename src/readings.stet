// A requirement and a passage, once their texts have been read.
import ./assignment { Passage, Requirement }
import ./text/facts { Fact, Facts, Reading }
import ./text/hints { hints_in }

pub data Asked { number: Int, facts: Facts, hints: Set<Text> }
pub data Said { covers: List<Int>, facts: Facts, hints: Set<Text> }

pub fn Asked.new(requirement: Requirement) -> Asked {
  reading = Reading(requirement.quote)
  Asked { number: requirement.number, facts: reading.facts(), hints: hints_in(reading) }
}

pub fn Said.new(passage: Passage) -> Said {
  reading = Reading(passage.text)
  Said { covers: passage.covers, facts: reading.facts(), hints: hints_in(reading) }
}

pub fn Asked.is_kept(self, fact: Fact, all_said: [Said]) -> Bool {
  all_said.any(said => said.covers.has(@number) and said.facts.has(fact))
}

pub fn Said.has_source(self, fact: Fact, all_asked: [Asked]) -> Bool {
  all_asked.any(asked => @covers.has(asked.number) and asked.facts.has(fact))
}
