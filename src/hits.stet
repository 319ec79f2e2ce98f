// Tells which strings hold a byte of an unexcused hit.
//
// Hits are looked for in the candidates and not in the strings, since an overlap may split one. All
// the list's texts that begin at one place are the start of the longest of them, so that one says
// all there is to know of the place.
import ./findings { are_apart, runs_of }
import ./matcher { Matcher }
import ./rules { LineNumber, Rule }
import ./runs { Run }
import ./scanner { Candidates, Scanner }
import ./spans { Span }

fn earlier_of(a: LineNumber?, b: LineNumber?) -> LineNumber? {
  if a is some(first) and b is some(second) { min(first, second) } else { a else b }
}

// What begins where one of the list's texts does. `allowed_size` is the size of the longest allowed
// text, and `first_lines[n]` is the first line that forbids one of more than n characters.
data Opening { allowed_size: Size, first_lines: List<LineNumber> }

// The list is in the order of its lines, so a later one only counts past the earlier ones' ends.
fn Opening.new(text: [u8], list: [Rule]) -> Opening {
  var allowed_size: Size = 0, first_lines = List<LineNumber>()
  for rule in list {
    if not text.starts_with(rule.text) { continue }
    match rule.verb {
      :allow => allowed_size = max(allowed_size, rule.text.size)
      :forbid => first_lines.grow_to(rule.text.size, rule.line)
    }
  }

  Opening { allowed_size, first_lines }
}

// The list, in the form that's searched for. There's an opening for each of the matcher's needles.
pub type Checker { matcher: Matcher, openings: List<Opening> }

pub fn Checker.new(list: [Rule]) -> Checker {
  needles = [List<u8>()] + list.map(rule => copy rule.text)
  Checker { matcher: Matcher.new(needles), openings: needles.map(text => Opening.new(text, list)) }
}

// Returns the first line that has an unexcused hit on any of the characters `from..to`. `found` is
// only scratch space, for as many places as are matched at a time.
fn Checker.first_line_in_text(
  self,
  text: [u8],
  from: Size,
  to: Size,
  edit found: [u32],
) -> LineNumber? {
  // A hit counts only if it ends after `covered`.
  var first: LineNumber? = none, covered: Int = from, done: Size = 0
  while done < to {
    count = min(to - done, found.size)
    @matcher.find_longest(text[done..], edit found[..count])
    for start in done..done + count {
      opening = @openings[found[start - done]]
      covered = max(covered, start + opening.allowed_size)
      if opening.first_lines.get(covered - start) is some(line) { first = earlier_of(first, line) }
    }

    done += count
  }

  first
}

// The same for the bytes that a candidate shares with a string.
fn Checker.first_line_in_run(
  self,
  file: [u8],
  candidate: Run,
  string: Run,
  edit found: [u32],
) -> LineNumber? {
  from = max(string.start - candidate.start, 0)
  to = min(string.end, candidate.end) - candidate.start
  match candidate.encoding {
    :narrow => @first_line_in_text(file[candidate.start..candidate.end], from, to, edit found)
    :wide => @first_line_in_text(candidate.text(file), from / 2, (to + 1) / 2, edit found)
  }
}

// The same for all of one encoding's candidates. Those before `next` end before the string.
fn Checker.first_line_among(
  self,
  file: [u8],
  candidates: Candidates,
  edit next: Size,
  string: Run,
  edit found: [u32],
) -> LineNumber? {
  while next < candidates.size() and candidates.run(next).end <= string.start { next += 1 }

  var first: LineNumber? = none, number = next
  while number < candidates.size() and candidates.run(number).start < string.end {
    first = earlier_of(first, @first_line_in_run(file, candidates.run(number), string, edit found))
    number += 1
  }

  first
}

// Most strings are shorter than this, and so are matched all at once.
const min_places_at_a_time = 256

// Returns the strings that hold a byte of an unexcused hit, each with the first line that has one.
// The scanner has the file's candidates.
pub fn Checker.only_hit(self, file: [u8], scanner: Scanner, strings: [Span]) -> List<Span> {
  proved require are_apart(runs_of(strings)) and every span in strings { span.list_line is none }
  claim are_apart(runs_of(result))
    and every span in result { strings.has(Span { ..span, list_line: none }) }

  var kept = List<Span>(), next_narrow: Size = 0, next_wide: Size = 0
  var found = List.filled(max(@matcher.max_size, min_places_at_a_time), u32(0))
  for done, span in strings {
    invariant every earlier in kept { strings[..done].has(Span { ..earlier, list_line: none }) }

    end = span.start + spans.byte_count(span.size, span.style)
    string = Run { start: span.start, end, encoding: spans.encoding_of(span.style) }
    narrow_line = @first_line_among(file, scanner.narrow, edit next_narrow, string, edit found)
    wide_line = @first_line_among(file, scanner.wide, edit next_wide, string, edit found)
    list_line = earlier_of(narrow_line, wide_line)
    if list_line is not none { kept.push(Span { ..span, list_line }) }
  }

  kept
}
