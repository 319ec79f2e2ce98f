// Why cutting a file at its breaks changes none of its strings.
part of sections

// Finds a byte's section among the first `count`.
spec fn section_of(file: [u8], size: Int, at: Int, count: Int) -> Int {
  require size > 0, count >= 0, 0 <= at < break_from(file, count * size)
  claim 0 <= result < count and is_in_section(at, file, result * size, size)
  decreases count

  if break_from(file, (count - 1) * size) <= at {
    count - 1
  } else {
    section_of(file, size, at, count - 1)
  }
}

proof fn sections_are_in_order(file: [u8], size: Int, first: Int, second: Int) {
  require size > 0, first >= 0
  claim if first < second {
    break_from(file, first * size + size) <= break_from(file, second * size)
  }
}

// A part of the file has the same breaks, apart from those at its ends.
pub proof fn window_has_section(
  file: [u8],
  base: Int,
  window: [u8],
  from: Int,
  size: Int,
  start: Int,
  end: Int,
) {
  require 0 <= base,
    base + window.size <= file.size,
    window == file[base..base + window.size],
    size > 0
  require base < from <= base + window.size or (base == 0 and from == 0)
  require is_section(start, end, window, from - base, size)
  require start < end or end == min(from - base + size, window.size)
  require end < window.size or base + window.size == file.size
  claim is_section(base + start, base + end, file, from, size)
}

spec fn are_breaks(file: [u8], start: Int, end: Int) -> Bool {
  0 <= start <= end <= file.size <= Size.max_items()
    and is_break_at(file, start)
    and is_break_at(file, end)
}

spec fn moved(run: Run, distance: Int) -> Run {
  Run {
    ..run,
    start: min(max(run.start + distance, 0), 1 << 56),
    end: min(max(run.end + distance, 0), 1 << 56),
  }
}

proof fn same_text(file: [u8], start: Int, end: Int, run: Run, in_file: Run) {
  require 0 <= start <= end <= file.size, is_moved(run, start, in_file), in_file.end <= end
  claim run.text_in(file[start..end]) == in_file.text_in(file)
  claim run.is_text_in(file[start..end]) == in_file.is_text_in(file)
}

proof fn same_overlap(file: [u8], start: Int, end: Int, min_length: Int, run: Run, in_file: Run) {
  require are_breaks(file, start, end), min_length >= 2, is_moved(run, start, in_file)
  require run.is_candidate_in(file[start..end], min_length)
  claim is_moved(
    findings.left_of(run, file[start..end], min_length),
    start,
    findings.left_of(in_file, file, min_length),
  )

  section = file[start..end]
  same_text(file, start, end, run, in_file)
  prove every other: Run {
    if other.is_candidate_in(section, min_length)
        and findings.loses_to(run, other, section, min_length) {
      findings.loses_overlap(in_file, file, min_length)
    }
  } by {
    same_text(file, start, end, other, moved(other, start))
  }

  prove every other: Run {
    if other.is_candidate_in(file, min_length)
        and findings.loses_to(in_file, other, file, min_length) {
      findings.loses_overlap(run, section, min_length)
    }
  } by {
    same_text(file, start, end, moved(other, -start), other)
  }
}

proof fn string_is_the_files(
  file: [u8],
  start: Int,
  end: Int,
  min_length: Int,
  run: Run,
  in_file: Run,
) {
  require are_breaks(file, start, end), min_length >= 2, is_moved(run, start, in_file)
  require is_string(run, file[start..end], min_length)
  claim in_file.start < end and is_string(in_file, file, min_length)

  section = file[start..end]
  prove every candidate: Run {
    if candidate.is_candidate_in(section, min_length)
        and run == findings.left_of(candidate, section, min_length) {
      in_file.start < end and is_string(in_file, file, min_length)
    }
  } by {
    same_overlap(file, start, end, min_length, candidate, moved(candidate, start))
  }
}

proof fn string_is_the_sections(
  file: [u8],
  start: Int,
  end: Int,
  min_length: Int,
  run: Run,
  in_file: Run,
) {
  require are_breaks(file, start, end), min_length >= 2, is_moved(run, start, in_file)
  require in_file.start < end, is_string(in_file, file, min_length)
  claim is_string(run, file[start..end], min_length)

  section = file[start..end]
  prove every candidate: Run {
    if candidate.is_candidate_in(file, min_length)
        and in_file == findings.left_of(candidate, file, min_length) {
      is_string(run, section, min_length)
    }
  } by {
    same_overlap(file, start, end, min_length, moved(candidate, -start), candidate)
  }
}
