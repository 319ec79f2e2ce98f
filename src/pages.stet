// Memory that's only ever added to, for one core.
//
// It's taken in large pages, since the system clears those only as they're used, and maps them
// 2 MB at a time. Pages never move, so nothing is copied as it grows.
import ./spans { copy_step }

// The pages grow from the first size to the last, so that a small file takes little.
const first_page_size = 4096
const last_page_size = 32 * 1024 * 1024

// Only the first `used` bytes of the last page are taken.
pub type Pages { pages: List<List<u8>> = [], used: Size = 0, next_size: Size = first_page_size }
  claim every number, page in @pages {
    page.size >= copy_step + if number + 1 == @pages.size { @used } else { 0 }
  }

pub spec fn Pages.count(self) -> Int { @pages.size }

// The bytes that have been allotted in a page.
pub spec fn Pages.taken(self, number: Int) -> [u8] {
  if not 0 <= number < @pages.size { return [] }
  page = @pages[number]
  page[
    ..max(if number + 1 == @pages.size { min(@used, page.size) } else { page.size - copy_step }, 0)
  ]
}

pub spec fn Pages.all_taken(self) -> [List<u8>] {
  range_list(0, @pages.size).map(number => @taken(number))
}

// The same of a page that `into_list` returned.
pub spec fn taken_of(page: [u8]) -> [u8] { page[..max(page.size - copy_step, 0)] }

pub fn Pages.new() -> Pages {
  claim result.count() == 0

  Pages {}
}

fn Pages.trim_last_page(edit self) {
  claim @count() == (old self).count() and @used == old @used
  claim every number, page in @pages { taken_of(page) == (old self).taken(number) }

  if edit @pages.last() is some(page) { page.truncate(@used + copy_step) }
}

fn Pages.add_page(edit self, size: Size) {
  proved require size >= copy_step
  claim @count() == (old self).count() + 1 and @used == 0 and @pages[@count() - 1].size >= size
  claim every number: Int { @taken(number) == (old self).taken(number) }

  @trim_last_page()
  @pages.push(List.filled(max(@next_size, size), 0))
  (@used, @next_size) = (0, min(8 * @next_size, last_page_size))
}

// Takes `size` bytes, and returns their page's number and where they start. `copy_step` spare
// bytes come after them, until more are taken.
pub inline fn Pages.allot(edit self, size: Size) -> (Size, Size) {
  spec page = result.0
  spec start = result.1
  claim page + 1 == @count() >= (old self).count() and @count() <= (old self).count() + 1
  claim @taken(page).size == start + size and @taken(page)[..start] == (old self).taken(page)
  claim every other: Int { other == page or @taken(other) == (old self).taken(other) }

  if @pages.is_empty() or @used + size + copy_step > @pages[@pages.size - 1].size {
    @add_page(size + copy_step)
  }

  @used += size
  (@pages.size - 1, @used - size)
}

pub inline fn Pages.page(self, number: Size) -> edit [u8] { @pages[number][..] }

// Returns what was taken of each page, with `copy_step` spare bytes after it.
pub fn Pages.into_list(take self) -> List<List<u8>> {
  claim result.size == (old self).count()
  claim every number, page in result {
    page.size >= copy_step and taken_of(page) == (old self).taken(number)
  }

  @trim_last_page()
  take @pages
}

test "what's allotted never overlaps, and has spare bytes after it" (sizes: List<u16>) {
  var pages = Pages.new(), previous_end: (Size, Size) = (0, 0)
  for size in sizes.first_items(8) {
    (page, start) = pages.allot(size % 5000)
    expect (page, start) >= previous_end
    previous_end = (page, start + size % 5000)
    expect previous_end.1 + copy_step <= pages.page(page).size
  }
}
