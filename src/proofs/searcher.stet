// Carries what `find_strings` claims of its spans over to the findings that are made from them.
part of searcher

spec fn are_strings(strings: [Span], bytes: [u8], section: [u8], min_length: Int) -> Bool {
  min_length >= 2
    and bytes.size <= Size.max_items()
    and section.size <= bytes.size
    and every span in strings {
      span.reads_back(bytes, section) and is_string(span.run(), section, min_length)
    }
}

proof fn strings_are_texts(strings: [Span], bytes: [u8], section: [u8], min_length: Int) {
  require are_strings(strings, bytes, section, min_length), findings.are_apart(runs_of(strings))
  claim are_texts(bytes, strings) and rater.are_in_order(strings)
  claim every span in strings {
    span.size > 0 and span.text_in(bytes) == span.run().text_in(section)
  }
}

spec fn describes(
  finding: Finding,
  run: Run,
  origin: Origin,
  section: [u8],
  min_length: Int,
) -> Bool {
  is_at(finding, run, origin)
    and run.start < run.end
    and is_string(run, section, min_length)
    and run.is_text_in(section)
    and finding.text == run.text_in(section)
}

proof fn finding_describes(
  finding: Finding,
  span: Span,
  origin: Origin,
  bytes: [u8],
  section: [u8],
  all: [Span],
  min_length: Int,
) {
  require are_strings(all, bytes, section, min_length), all.has(span.unmarked())
  require finding.file == origin.file,
    finding.offset == origin.offset + span.start,
    finding.style == span.style,
    finding.text == span.text_in(bytes)
  claim describes(finding, span.run(), origin, section, min_length)
}
