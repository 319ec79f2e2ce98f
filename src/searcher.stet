// Takes one section through all the steps. Its claims are the spec's rules, about what's packed for
// the report.
part proofs/searcher

import ./comparison { Collector, KeyCache, Known, are_texts, texts_of }
import ./findings { is_string, runs_of }
import ./hits { Checker }
import ./ranking { Finding, Origin, Packer, findings_of }
import ./rater { Rater }
import ./rating { Kind, min_real_score }
import ./runs { MinLength, Run }
import ./scanner { Scanner }
import ./spans { Span, copy_step }

// The finding has the file, offset, length and encoding of this run of the section at `origin`.
spec fn is_at(finding: Finding, run: Run, origin: Origin) -> Bool {
  finding.file == origin.file
    and finding.offset == origin.offset + run.start
    and finding.length() == run.end - run.start
    and (finding.style % 2 == 1) == (run.encoding is :wide)
}

spec fn are_apart(found: [Finding]) -> Bool {
  every j in 0..found.size, i in 0..j {
    found[i].offset < found[i].offset + found[i].length() <= found[j].offset
  }
}

spec fn is_new(text: [u8], known: Known?) -> Bool {
  known is not some(previous) or not previous.texts.has(text)
}

// One core's scratch space.
pub type Searcher { scanner: Scanner, cache: KeyCache, rater: Rater }

pub fn Searcher.new() -> Searcher {
  Searcher { scanner: Scanner.new(), cache: KeyCache.new(), rater: Rater.new() }
}

pub spec fn Searcher.is_for(self, known: Known?) -> Bool {
  known is not some(previous) or @cache.is_for(previous)
}

// Packs the wanted strings of the section that's at `origin`. `bytes` is that section and then
// `copy_step` spare bytes.
pub fn Searcher.search(
  edit self,
  origin: Origin,
  edit bytes: [u8],
  min_length: MinLength,
  kinds: [Kind],
  known: Known?,
  checker: Checker?,
  edit packer: Packer,
) {
  require bytes.size >= copy_step
  proved require @is_for(known)
  spec section = (old bytes)[..(old bytes).size - copy_step]
  claim @is_for(known) and (old packer).searched().is_prefix_of(packer.searched())

  // Each finding is one of the section's strings, and reads back at its offset and length.
  claim every finding in packer.added_since(old packer) {
    any run: Run {
      is_at(finding, run, origin)
        and is_string(run, section, min_length)
        and run.is_text_in(section)
        and finding.text == run.text_in(section)
    }
  }

  // No byte is in two, and they're in the order of the file.
  claim are_apart(packer.added_since(old packer))

  // Each is new and of a kind that's wanted, and only noise scores as little as noise does.
  claim every finding in packer.added_since(old packer) {
    kind = spans.kind_of(finding.style, finding.score)
    is_new(finding.text, known)
      and kinds.has(kind)
      and (kind is :noise) == (finding.score < min_real_score)
  }

  // If every kind is wanted and there's no list, no new string is left out.
  claim every run: Run {
    if (every kind: Kind { kinds.has(kind) })
        and checker is none
        and is_string(run, section, min_length)
        and is_new(run.text_in(section), known) {
      any finding in packer.added_since(old packer) { is_at(finding, run, origin) }
    }
  }

  // Hits are judged on the file's own bytes, which finding the strings changes.
  original: List<u8> = if checker is none { [] } else { copy bytes[..bytes.size - copy_step] }
  var strings = findings.find_strings(edit @scanner, edit bytes, min_length)
  spec all = strings
  proof strings_are_texts(all, bytes, section, min_length)
  if known is some(previous) { strings = @cache.only_new(bytes, strings, previous) }
  spec new = strings
  prove every span in new { all.has(span) and is_new(span.text_in(bytes), known) }
  if checker is some(list) { strings = list.only_hit(original, @scanner, strings) }
  spec hit = strings
  proof strings_are_texts(hit, bytes, section, min_length)
  scores = @rater.rate_wanted(bytes, edit strings, kinds)
  packer.pack(origin, bytes, strings, scores)

  spec packed = findings_of(origin, bytes, strings, scores)
  prove every i, span in strings {
    hit.has(span.unmarked())
      and is_new(packed[i].text, known)
      and describes(packed[i], span.run(), origin, section, min_length)
      and packed[i].style == span.style
      and packed[i].score == scores[i]
  } by {
    finding_describes(packed[i], span, origin, bytes, section, hit, min_length)
  }

  prove every j in 0..strings.size, i in 0..j { strings[i].run().end <= strings[j].start }

  prove every run: Run {
    if (every kind: Kind { kinds.has(kind) })
        and checker is none
        and is_string(run, section, min_length)
        and is_new(run.text_in(section), known) {
      any finding in packed { is_at(finding, run, origin) }
    }
  } by {
    prove any span in new { span.run() == run }
    if new.find_where(span => span.run() == run) is some(i) {
      prove strings[i].unmarked() == new[i]
      prove is_at(packed[i], run, origin)
    }
  }
}

// Collects the texts of a section of the previous build.
pub fn collect_texts(
  edit bytes: [u8],
  min_length: MinLength,
  edit scanner: Scanner,
  edit collector: Collector,
) {
  require bytes.size >= copy_step
  spec section = (old bytes)[..(old bytes).size - copy_step]
  claim every text: List<u8> {
    collector.texts.has(text)
      == ((old collector).texts.has(text) or any run: Run {
        is_string(run, section, min_length) and run.text_in(section) == text
      })
  }

  strings = findings.find_strings(edit scanner, edit bytes, min_length)
  proof strings_are_texts(strings, bytes, section, min_length)
  collector.add(bytes, strings)
  prove every i in 0..strings.size {
    texts_of(bytes, strings)[i] == runs_of(strings)[i].text_in(section)
  }
}
