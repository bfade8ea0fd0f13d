// Splits a patch's list into pages. They're counted back from the latest, which is page 0, so only
// the earliest can be short.
import ./patch { Coat }

const page_size = 16

// `earlier` and `later` count the coats that come before and after this page.
pub data Page { earlier: Size, coats: [Coat], later: Size }

// An empty list has one page, with nothing on it.
pub fn has_page(coats: [Coat], pages_back: Int) -> Bool {
  claim result == (pages_back == 0 or (pages_back > 0 and 16 * pages_back < coats.size))

  pages_back == 0 or 0 < pages_back < coats.size.ceil_div(page_size)
}

pub fn page_of(coats: [Coat], pages_back: Int) -> Page {
  require has_page(coats, pages_back)
  claim result.later == 16 * pages_back
  claim result.earlier + result.coats.size + result.later == coats.size
  claim result.coats == coats[result.earlier..coats.size - result.later]
  claim result.coats.size == 16 or (result.coats.size < 16 and result.earlier == 0)
  claim result.coats.is_empty() == coats.is_empty()

  // A page counts earlier coats exactly when there's a page before it to turn to.
  claim (result.earlier > 0) == has_page(coats, pages_back + 1)

  later = pages_back * page_size
  end = coats.size - later
  earlier = max(end - page_size, 0)
  Page { earlier, coats: coats[earlier..end], later }
}

// What you see on this page and each later one, up to the latest.
spec fn read_on(coats: [Coat], pages_back: Int) -> [Coat] {
  if not has_page(coats, pages_back) { return [] }
  page_of(coats, pages_back).coats + read_on(coats, pages_back - 1)
}

// Reading on from any page shows all but its earlier coats, once each and in order. So from the
// first page, it shows the whole list.
pub proof fn paging_shows_everything(coats: [Coat], pages_back: Size) {
  require has_page(coats, pages_back)
  claim read_on(coats, pages_back) == coats[page_of(coats, pages_back).earlier..]
  claim if not has_page(coats, pages_back + 1) { read_on(coats, pages_back) == coats }

  if pages_back > 0 { paging_shows_everything(coats, pages_back - 1) }
}
