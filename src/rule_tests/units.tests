// A quantity keeps its whole unit, or whatever it counts.
import error
import ../assignment { Term }
import ../verdicts { can_publish, fill, findings_in, first_mistake, reworded, set_as }

test "a quantity keeps its whole unit" {
  expect not can_publish("Use 5 mg/ml.", each("Use 5 mg/l.", "Use 5 mg."))
  expect can_publish("Use 5 mg/ml.", "Use 5 mg per ml.")
  expect not can_publish("Survey 5 square metres.", "Survey 5 metres.")
  expect can_publish("You lose 5% per day.", "You lose 5% each day.")
}

// Each list has the ways to write one unit.
const unit_names: List<List<Str>> = [
  ["mg", "milligrams"],
  ["mg/ml", "mg per ml", "milligrams per millilitre"],
  ["mg/l", "mg per litre", "mg of salt per litre"],
  ["mg/dl", "mg per dl"],
  ["g/l"],
  ["mg/kg"],
  ["mg/kg/day", "mg per kg per day"],
  ["mg/kg/ml"],
  ["mg/m²", "mg per square m"],
  ["mg/m³", "mg per cubic m"],
  ["mol"],
  ["mol/l", "mol per litre"],
  ["mol/ml"],
  ["m"],
  ["m/s"],
  ["metres"],
  ["square metres", "sq meters", "full square metres"],
  ["cubic metres"],
  ["square cm", "cm²"],
  ["cubic cm", "cm³"],
  ["miles"],
  ["square miles"],
  ["square feet", "square foot"],
  ["square inches"],
  ["plants"],
  ["plants per acre"],
  ["plants per square metre"],
]

const unit_frames: List<Str> = [
  "Use 5 _.",
  "Use five _ in the lab.",
  "Use 5 to 10 _.",
  "Use 5 _ or more.",
  "Use 5 or more _.",
]

test "a unit matches only the other ways to write all of it" {
  (frame, first) = (each(unit_frames), each(0..unit_names.size))
  names = List.filled_by(5, at => unit_names[(first + at) % unit_names.size])
  expect first_mistake(names.map(it => fill(frame, it))) is none
}

test "an area or a volume isn't converted as if it were a length" {
  frame = each("Use _ square #.", "Use _ cubic #.", "Use _ #².", "Use 1 g per _ square #.")
  expect not can_publish(
    frame.replace("_", "5").replace("#", "cm"),
    frame.replace("_", "50").replace("#", "mm"),
  )
}

test "a number keeps a unit that doesn't come straight after it" {
  expect not can_publish("You get 2 more days.", "You get 2 more weeks.")
  expect not can_publish("You have five (5) days.", "You have five (5) weeks.")
  expect can_publish("You have five (5) days.", "You have 5 days.")
  expect not can_publish("Answer 3 of the questions.", "Answer 3 of the sections.")
}

// What people write between a number and what it counts.
const fillers: List<Str> = [
  "3 _",
  "3 more _",
  "3 plus _",
  "3 or so _",
  "three (3) _",
  "3 (three) _",
  "3 - _",
  "3—_",
  "**3** _",
  "3 *_*",
  "3 “_”",
  "3 of the _",
  "3 of your own _",
  "3 (full) _",
  "3 typed, double-spaced _",
  "3 clear and concise _",
  "3 neatly typed double-spaced A4 _",
]

test "what's counted can't be changed, whatever stands between it and its number" {
  frame = each("Use #.", "You get at least # in total.").replace("#", each(fillers))
  names: List<Str> = ["days", "weeks", "pages", "words", "slides", "essays"]
  expect first_mistake(names.map(name => fill(frame, [name]))) is none
}

test "one of a thing can't become one of another" {
  expect not can_publish("Write one short paragraph.", "Write one short sentence.")
  expect not can_publish("Write 1 paragraph giving results.", "Write 1 sentence giving results.")
  expect not can_publish("Ask 5 young children.", "Ask 5 young men.")
}

test "what's counted is found without a plural to mark it" {
  frame = each(
    "Write one short _.",
    "Write 1 _ giving results.",
    "Write one _ based on sources.",
    "Write one neatly typed _.",
    "Write one short opening _.",
    "Write one thoughtful _.",
    "Write one of the essay _s.",
    "Write a 5-_ essay covering themes.",
  )
  names: List<Str> = ["paragraph", "sentence", "reply", "heading", "page", "word"]
  expect first_mistake(names.map(name => fill(frame, [name]))) is none
  expect first_mistake(["men", "women", "children", "staff"].map(it => ["Ask 5 young {it}."]))
    is none
}

test "one of a thing may still be described in other words" {
  expect first_mistake([
    ["Write one short paragraph.", "Write 1 paragraph giving results.", "Write 1 paragraph."],
    ["Write a 5-paragraph essay covering themes.", "Write 5 paragraphs."],
  ]) is none
}

test "a unit can't become another that's written much like it" {
  expect not can_publish("You have 5 teaching weeks.", "You have 35 days.")
  expect not can_publish("Use 5 kilowatt hours.", "Use 5 megawatt hours.")
  expect not can_publish("Use a 5 mM solution.", "Use a 5 mm solution.")
  expect not can_publish("Spend ¥500.", "Spend ₹500.")
}

// Each row has amounts that differ only in one word, sign or capital of their unit. Those between
// the same pair of bars are equal.
const near_units: List<Str> = [
  "5 weeks, 5 full weeks, 35 days, 5 calendar weeks|5 teaching weeks|35 teaching days|5 term weeks",
  "5 days|5 working days, 5 full working days, a 5-working-day wait|5 school days",
  "1 week|1 teaching week|1 reading week",
  "5 hours|5 working hours|5 kilowatt hours, 5 kilowatt-hours|5 megawatt hours",
  "5 miles|5 nautical miles|5 ounces|5 fluid ounces|5 years|5 light years",
  "5 degrees|5 degrees centigrade, 5 °C|5 degrees Kelvin, 5 °K, 5 kelvin",
  "5 mm, 5 millimetres|5 mM|5 Mm|5 mg|5 Mg|5 ml, 5 mL|5 ML",
  "5 MB, 5 megabytes|5 Mb|5 g|5 G|5 h|5 H",
  "5 mPa|5 MPa|5 mWh|5 MWh|5 mHz|5 MHz|5 Mbps|5 MBps",
  "5|5‰|5′|5\u{2033}|5¢|¥5, 5¥|₹5|£5, GBP 5, 5 GBP|-£5",
  "5|$5|US$5, USD 5, 5 USD|A$5|AUD 5|CHF 5|€5, EUR 5",
]

test "each word, sign and capital that tells two units apart is kept" {
  (row, frame) = (each(near_units), each("Use _.", "Use at most _ in all."))
  expect first_mistake(row.split('|').map(same => fill(frame, same.split_text(", ").list())))
    is none
}

test "ordinary words after a value don't become part of it" {
  (original, plain) = each(
    ("Answer one of the following:", "Do one of these:"),
    ("Choose one topic listed below.", "Pick 1 topic."),
    ("Submit one copy online.", "Hand in 1 copy. Do it online."),
    ("Write one essay analysing poetry.", "Write 1 essay about poems."),
    ("Submit by 5pm allowing time to print.", "Hand it in by 5pm."),
  )
  expect can_publish(original, plain)
}

expect not can_publish("Wait 1 university working day.", "Wait 1 university working week.")

test "half of a unit can't be lost" {
  torque = "Apply a torque of 5 N m."
  expect not can_publish(torque, each("Apply 5 N.", "Apply 5 N cm."))
  expect can_publish(torque, "Turn it with 5 N·m.")
  expect not can_publish("Use 5 kW h.", "Use 5 kW.")
  expect can_publish("Cut a rod 5 m in length.", "Cut a rod that is 5 m long.")
}

// Each row has units that differ in one symbol. A # is where two symbols are joined.
const products: List<Str> = [
  "N|N#m|N#cm|N#mm|kN#m|N#s|N#m#s|N#m/s",
  "kW|kW#h|MW#h|kW#s|mW#h",
  "kg|kg#m|kg#m²|kg#m³|kg#m#s⁻¹|kg#m#s⁻²|kg#m/s|g#m",
  "Pa|Pa#s|kPa|kPa#s|kPa#m|mol#kg|mol#K",
  "A#h|A#s|mA#h|mA|V|V#A|kV#A|Ω#m|Ω#cm|µS#cm⁻¹",
  "m|m#s|ms|m²|m²#s|m²#K/W|m#K",
  "ft|ft#lb|ft#lbf|lb#ft|°C|°C#h|ml#min⁻¹",
  "J|J/kg|J/kg#K|J/kg#°C|J/(mol#K)|J/(mol#s)|J per MW#h|J per MW#s",
]

test "a unit of several symbols matches just itself, however they're joined" {
  set_time_limit(120s)
  frame = each(unit_frames + ["Use 1 _.", "Use 5_, at most.", "Use 5 extra _.", "Use 1,5 _."])
  meanings = each(products)
    .split('|')
    .map(unit => [" ", "·", " · ", "⋅"].map(it => frame.replace("_", unit).replace("#", it)))
    .map(same => Set.of(same).keys())
  expect first_mistake(meanings) is none
}

test "an ordinary word after a symbol isn't part of its unit" {
  (original, plain) = each(
    ("Cut 5 m in all.", "Cut 5 m."),
    ("Add 5 g a day.", "Add 5 g each day."),
    ("Lift it 5 m up.", "Raise it 5 m."),
    ("Use 5 kg min.", "Use at least 5 kg."),
    ("Cut it 5 cm x 3 cm.", "Cut it 5 cm wide and 3 cm high."),
    ("Use 5 ml pH paper.", "Use 5 ml of it."),
    ("Use a 5 cm T-piece.", "Use 5 cm of it."),
    ("Book a 2 h TA session.", "Book 2 hours."),
    ("Cut 5 m · A ruler helps.", "Cut 5 m."),
    ("Cut 5 m. N is north.", "Cut 5 m."),
    ("Bring a C.V. and draw a C-H bond.", "Bring your history and draw the bond."),
    ("Cut 2 cm-3 cm.", "Cut 2 to 3 cm."),
    ("Write 1 paragraph explaining N m.", "Write 1 paragraph."),
  )
  expect can_publish(original, plain)
}

test "a unit of several symbols is like any other" {
  expect can_publish("Use 5 kg m.", "Use 5000 g m.")
  expect can_publish("Use 5 N m.", each("Use 5 N-m.", "Use 5 N.m."))
  expect can_publish("Use 5 W/(m K).", "Use 5 W per m·K.")
  expect first_mistake([["Use a kW h.", "Use 1 kW·h."], ["Use a kW.", "Use 1 kW."], ["Use it."]])
    is none
  expect not can_publish("Pay £5 per kW h.", "Pay £5 per kW.")
  expect set_as("Apply 5 N m.").mark("Apply 5 N") fails error.Error { status: 409, .. }

  var assignment = reworded("Set the torque.", "Set the torque.")
  assignment.list_term(Term { name: "torque", explanation: "A twist of 5 N m." })
  expect findings_in(assignment) == ["made_up: 5 N m"]
}
