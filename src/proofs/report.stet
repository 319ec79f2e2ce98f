// Why a page gives back its findings.
part of report

proof fn first_record(page: [u8], next: Int, end: Int, findings: [Finding], done: Int, base: Int) {
  require 0 <= next <= end <= page.size,
    0 <= done <= findings.size,
    next < end or done < findings.size
  require page[next..end] == records_of(findings[done..], base)
  claim done < findings.size

  spec first = records.record(
    findings[done].offset - base,
    findings[done].style,
    findings[done].list_line,
    findings[done].text,
  )
  claim next < next + first.size <= end and appears_at(page, first, next)
  claim page[next + first.size..end] == records_of(findings[done + 1..], base)
}

proof fn one_more_group(groups: [Group], group: Group, layout: Layout) {
  claim lines_of(findings_in(groups + [group]), layout)
    == lines_of(findings_in(groups), layout) + lines_of(group.findings, layout)
}
