// Memory that's only ever added to, for one core.
//
// It's taken in large pages, since the system clears those only as they're used, and maps them
// 2 MB at a time. Pages never move, so nothing is copied as it grows.
import ./spans { copy_step }

// The pages grow from the first size to the last, so that a small file takes little.
const first_page_size = 4096
const last_page_size = 32 * 1024 * 1024

// Only the first `used` bytes of the last page are taken.
pub type Pages { pages: List<List<u8>> = [], used: Size = 0, next_size: Size = first_page_size }

pub fn Pages.new() -> Pages { Pages {} }

fn Pages.trim_last_page(edit self) {
  if edit @pages.last() is some(page) { page.truncate(@used + copy_step) }
}

fn Pages.add_page(edit self, size: Size) {
  @trim_last_page()
  @pages.push(List.filled(max(@next_size, size), 0))
  (@used, @next_size) = (0, min(8 * @next_size, last_page_size))
}

// Takes `size` bytes, and returns their page's number and where they start. `copy_step` spare
// bytes come after them, until more are taken.
pub inline fn Pages.allot(edit self, size: Size) -> (Size, Size) {
  if @pages.is_empty() or @used + size + copy_step > @pages[@pages.size - 1].size {
    @add_page(size + copy_step)
  }

  @used += size
  (@pages.size - 1, @used - size)
}

pub inline fn Pages.page(self, number: Size) -> edit [u8] { @pages[number][..] }

// Returns what was taken of each page, with `copy_step` spare bytes after it.
pub fn Pages.into_list(take self) -> List<List<u8>> {
  @trim_last_page()
  take @pages
}

test "what's allotted never overlaps, and has spare bytes after it" (sizes: List<u16>) {
  var pages = Pages.new(), previous_end: (Size, Size) = (0, 0)
  for size in sizes.first_items(8) {
    (page, start) = pages.allot(size % 5000)
    expect (page, start) >= previous_end
    previous_end = (page, start + size % 5000)
    expect previous_end.1 + copy_step <= pages.page(page).size
  }
}
