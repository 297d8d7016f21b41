// Lists of runs that are kept in pages of one size, so that what one frees is just what another
// needs.
import ./runs { Run }

pub const page_runs = 256

// A page has room for `page_runs`, and needn't be full.
pub type Page = List<Run>

pub fn new_page() -> Page {
  var page = Page()
  page.reserve_exact(page_runs)
  page
}

pub inline fn prefetch(page: [Run]) {
  for at in 0..page.size by 4 { page.prefetch(at) }
}

pub type Pages { list: List<Page> = [], pub readonly size: Size = 0 }

pub fn Pages.new() -> Pages { Pages {} }

pub fn Pages.add_page(edit self, take page: Page) {
  @size += page.size
  @list.push(page)
}

pub fn Pages.append(edit self, take more: Pages) {
  @size += more.size
  @list.append(take more.list)
}

pub fn Pages.extend(edit self, more: [Run]) {
  var rest = more
  while not rest.is_empty() {
    if (@list.last()?.size else page_runs) == page_runs { @list.push(new_page()) }
    edit page = @list[@list.size - 1]
    part = rest.first_items(page_runs - page.size)
    page.extend(part)
    rest = rest[part.size..]
  }

  @size += more.size
}

// Removes and returns them all.
pub fn Pages.take(edit self) -> Pages { replace(edit self, Pages {}) }

// Visits each page with the next. Pages are scattered over memory, so that's worth fetching ahead.
pub inline fn Pages.each_page(self, visit: fn([Run], [Run])) {
  for number, page in @list { visit(page, @list[min(number + 1, @list.size - 1)]) }
}

pub fn Pages.copy_into(self, edit list: List<Run>) {
  @each_page((page, next) => {
    prefetch(next)
    list.extend(page)
  })
}

// Appends one run in every `spacing`.
pub fn Pages.sample_into(self, spacing: Size, edit sample: List<Run>) {
  var at = 0
  for page in @list {
    while at < page.size {
      sample.push(page[at])
      at += spacing
    }

    at -= page.size
  }
}
