// Lists of reviews are paged by number. The store's cursors would show an index's keys, which have
// each review's exact night.
pub data Position { page: Size, page_count: Size }

const page_size = 20

// A page that's out of range gives the nearest one, since a list may shrink while it's being read.
pub fn one_page<T: Copy + Owned>(items: [T], wanted: Int) -> (List<T>, Position) {
  spec skipped = (result.1.page - 1) * page_size
  claim 0 <= skipped and skipped + result.0.size <= items.size
  claim every i, item in result.0 { identical(item, items[skipped + i]) }

  page_count = max(1, items.size.ceil_div(page_size))
  page = wanted.clamp(1, page_count)
  first = (page - 1) * page_size
  (items[first..min(first + page_size, items.size)], Position { page, page_count })
}
