// Lists of runs that are kept in pages of one size, so that what one frees is just what another
// needs.
import ./runs { Run }

pub const page_runs = 256

// A page has room for `page_runs`, and needn't be full.
pub type Page = List<Run>

// Empty pages. Passing them on by hand is much quicker than freeing them and allocating others.
pub type Spare { list: List<Page> = [] }

pub fn Spare.new() -> Spare { Spare {} }

pub fn Spare.is_empty(self) -> Bool { @list.is_empty() }

// Removes and returns a page, or makes one if there's none.
pub fn Spare.take_page(edit self) -> Page {
  claim result.is_empty()

  var page = @list.pop() else Page()
  page.clear()
  page.reserve_exact(page_runs)
  page
}

// Removes and returns at most this many.
pub fn Spare.split_off(edit self, count: Size) -> Spare {
  Spare { list: @list.split_off(max(@list.size - count, 0)) }
}

pub fn Spare.append(edit self, take more: Spare) { @list.append(take more.list) }

pub fn Spare.recycle(edit self, take used: Pages) { @list.append(take used.list) }

pub inline fn prefetch(page: [Run]) {
  for at in 0..page.size by 4 { page.prefetch(at) }
}

pub type Pages { pub readonly list: List<Page> = [], pub readonly size: Size = 0 }
  claim @size == joined(@list).size
  claim every page in @list { page.size <= page_runs }

pub spec fn joined(pages: [Page]) -> [Run] { pages.flat_map(page => page) }
pub spec fn Pages.runs(self) -> [Run] { joined(@list) }

pub fn Pages.new() -> Pages { Pages {} }

pub fn Pages.add_page(edit self, take page: Page) {
  require page.size <= page_runs
  claim @runs() == (old self).runs() + old page

  @size += page.size
  @list.push(page)
}

pub fn Pages.append(edit self, take more: Pages) {
  claim @runs() == (old self).runs() + (old more).runs()

  @size += more.size
  @list.append(take more.list)
}

pub fn Pages.extend(edit self, more: [Run], edit spare: Spare) {
  claim @runs() == (old self).runs() + more

  var rest = more
  while not rest.is_empty() {
    invariant joined(@list) + rest == (old self).runs() + more

    if (@list.last()?.size else page_runs) == page_runs { @list.push(spare.take_page()) }
    spec before = @list
    edit page = @list[@list.size - 1]
    part = rest.first_items(page_runs - page.size)
    page.extend(part)
    prove before == before[..before.size - 1] + [before[before.size - 1]]
    prove @list == before[..before.size - 1] + [before[before.size - 1] + part]
    prove joined(@list) == joined(before) + part
    rest = rest[part.size..]
  }

  @size += more.size
}

// Removes and returns them all.
pub fn Pages.take(edit self) -> Pages { replace(edit self, Pages {}) }

// Visits each page with the next. Pages are scattered over memory, so that's worth fetching ahead.
pub inline fn Pages.each_page(self, visit: fn([Run], [Run])) {
  for number, page in @list { visit(page, @list[min(number + 1, @list.size - 1)]) }
}

pub fn Pages.copy_into(self, edit list: List<Run>) {
  claim list == old list + @runs()

  @each_page((page, next) => {
    prefetch(next)
    list.extend(page)
  })
}

// Appends one run in every `spacing`.
pub fn Pages.sample_into(self, spacing: Size, edit sample: List<Run>) {
  var at = 0
  for page in @list {
    while at < page.size {
      sample.push(page[at])
      at += spacing
    }

    at -= page.size
  }
}
