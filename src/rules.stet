// Reads the list of forbidden and allowed texts.
import ./runs { MinLength, is_printable }

pub type Verb = forbid | allow

// A line of the list, counted from 1.
pub type LineNumber = u32 where it > 0

// The text is in lower case.
pub data Rule { line: LineNumber, verb: Verb, text: List<u8> }

pub table Fault | message: LogLine {
  no_rule       | "expected forbid TEXT or allow TEXT"
  unprintable   | "the text may have only printable ASCII and tabs"
  too_short     | "the text is shorter than the minimum length"
}

// Why a list can't be used.
pub type Mistake = line(LineNumber, Fault) | nothing_forbidden

pub Mistake is Shown {
  fn text(self) -> LogLine {
    match self {
      :line(number, fault) => "line {number} of the list: {fault.message}"
      :nothing_forbidden => "the list forbids nothing"
    }
  }
}

// The scan can't miss the rule's text.
pub spec fn Rule.can_be_found(self, min_length: Int) -> Bool {
  @text.size >= min_length and every byte in @text { byte is ' '..='@' | '['..='~' | '\t' }
}

fn parse_rule(line: [u8], number: LineNumber, min_length: MinLength) -> Rule {
  claim if succeeds { result.line == number and result.can_be_found(min_length) }

  (word, some(text)) = line.cut(' ') else fail Mistake.line(number, :no_rule)
  verb = Verb.from_name(word.utf8_lossy()) else fail Mistake.line(number, :no_rule)
  if not text.all(is_printable) { fail Mistake.line(number, :unprintable) }
  if text.size < min_length { fail Mistake.line(number, :too_short) }
  Rule { line: number, verb, text: text.lower_ascii() }
}

pub fn parse(list: [u8], min_length: MinLength) -> List<Rule> {
  claim if succeeds {
    every rule in result { rule.can_be_found(min_length) }
  }

  claim if succeeds {
    any rule in result { rule.verb is :forbid }
  }

  var found = List<Rule>(), number: u32 = 0
  for line in list.replace("\r\n", "\n").split('\n') {
    number += 1
    if line.is_empty() or line.starts_with("#") { continue }
    found.push(parse_rule(line, number, min_length))
  }

  if not found.any(rule => rule.verb is :forbid) { fail Mistake.nothing_forbidden }
  found
}
