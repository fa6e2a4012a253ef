// Visitors can send thousands of enquiries in a month, so each list of them comes a page at a time.
const page_size = 50

// Pages are numbered from 1, and this one has the rows in `start..end`.
pub data Paging { number: Size, page_count: Size, start: Size, end: Size }

// A list can shrink while it's being read, so a page that's past its end gives the last one.
pub fn Paging.new(row_count: Size, wanted: Int) -> Paging {
  page_count = max(1, row_count.ceil_div(page_size))
  number = wanted.clamp(1, page_count)
  start = (number - 1) * page_size
  Paging { number, page_count, start, end: min(start + page_size, row_count) }
}

expect Paging(0, 1) == Paging { number: 1, page_count: 1, start: 0, end: 0 }
expect Paging(50, 2) == Paging { number: 1, page_count: 1, start: 0, end: 50 }
expect Paging(51, 2) == Paging { number: 2, page_count: 2, start: 50, end: 51 }
expect Paging(51, 0) == Paging { number: 1, page_count: 2, start: 0, end: 50 }
