// Turns a section into the strings to report.
import ./overlaps
import ./runs { MinLength, Run }
import ./scanner { Scanner }
import ./spans { Span, copy_step }

// Returns the section's strings, in the order of the file, and makes the wide ones narrow in
// `bytes`. That's the section and then `copy_step` spare bytes.
pub simd fn find_strings(
  edit scanner: Scanner,
  edit bytes: [u8],
  min_length: MinLength,
) -> List<Span> {
  require bytes.size >= copy_step

  // No byte is in two strings.
  tested claim every i in 1..result.size {
    before = result[i - 1]
    before.start + spans.byte_count(before.size, before.style) <= result[i].start
  }

  scanner.scan(bytes[..bytes.size - copy_step], min_length)
  (narrow, wide) = (scanner.narrow, scanner.wide)
  var strings = List<Span>(), contested = List<Run>(), next: Size = 0
  strings.reserve_exact(narrow.size() + wide.size())

  // Wide runs are rare, and each can only overlap the last narrow run that starts before it.
  for number in 0..wide.size() {
    run = wide.run(number)
    while next < narrow.size() and narrow.run(next).end <= run.start {
      strings.push(spans.of_narrow(narrow.run(next)))
      next += 1
    }

    if next == narrow.size() or narrow.run(next).start > run.start {
      strings.push(spans.of_run(edit bytes, run))
      continue
    }

    contested.clear()
    contested.extend([narrow.run(next), run])
    next += 1

    // allow(slow-guard): The scanner isn't proved, so the shape of each pair is checked.
    overlaps.settle(bytes, edit contested, min_length)
    for settled in contested { strings.push(spans.of_run(edit bytes, settled)) }
  }

  for number in next..narrow.size() { strings.push(spans.of_narrow(narrow.run(number))) }
  strings
}
