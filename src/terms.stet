// A rule's numbers by name, and its written form: "mine:height=1,buried=100".
import ./rule { Margin, NamedRule, Rule, Weight }

pub type Term = height | empty | buries | buried | overrun | slack | margin

pub fn value(rule: Rule, term: Term) -> Int {
  match term {
    :height => rule.height
    :empty => rule.empty
    :buries => rule.buries
    :buried => rule.buried
    :overrun => rule.overrun
    :slack => rule.slack
    :margin => rule.margin
  }
}

// Returns none if the number is outside the term's range.
pub fn changed(rule: Rule, term: Term, number: Int) -> Rule? {
  claim if result is some(new) {
    every other: Term {
      value(new, other) == if other == term { number } else { value(rule, other) }
    }
  }

  match term {
    :height => Rule { ..rule, height: try Weight.of(number) }
    :empty => Rule { ..rule, empty: try Weight.of(number) }
    :buries => Rule { ..rule, buries: try Weight.of(number) }
    :buried => Rule { ..rule, buried: try Weight.of(number) }
    :overrun => Rule { ..rule, overrun: try Weight.of(number) }
    :slack => Rule { ..rule, slack: try Weight.of(number) }
    :margin => Rule { ..rule, margin: try Margin.of(number) }
  }
}

// Leaves out the terms that are 0.
pub fn written(entry: NamedRule) -> Text {
  used = Term.all.filter(term => value(entry.rule, term) != 0)
  "{entry.name}:{used.map(term => "{term.name}={value(entry.rule, term)}").join(",")}"
}

pub table Mistake | message: Str {
  bad_name        | "must begin with a name of letters, digits and dashes, and then a colon"
  unknown_term    | "can set only height, empty, buries, buried, overrun, slack and margin"
  repeated_term   | "sets a term twice"
  bad_number      | "needs whole numbers: weights from -30000 to 30000, and a margin from 0 to 8760"
}

pub fn parse(text: Str) -> NamedRule {
  (name, some(list)) = text.cut(':') else fail Mistake.bad_name
  if name.is_empty()
      or not name.bytes.all(byte => byte.is_letter() or byte.is_digit() or byte == '-') {
    fail Mistake.bad_name
  }

  var rule = Rule {}, seen = List<Term>()
  if list.is_empty() { return NamedRule { name, rule } }
  for setting in list.split(',') {
    (word, digits) = setting.cut('=')
    term = Term.from_name(word) else fail Mistake.unknown_term
    if seen.has(term) { fail Mistake.repeated_term }
    seen.push(term)
    number = digits?.to_int() else fail Mistake.bad_number
    rule = changed(rule, term, number) else fail Mistake.bad_number
  }

  NamedRule { name, rule }
}
