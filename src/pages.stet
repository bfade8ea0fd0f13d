// Splits a patch's list into pages. They're counted back from the latest, which is page 0, so only
// the earliest can be short.
import ./patch { Coat }

const page_size = 16

// `earlier` and `later` count the coats that come before and after this page.
pub data Page { earlier: Size, coats: [Coat], later: Size }

// An empty list has one page, with nothing on it.
pub fn has_page(coats: [Coat], pages_back: Int) -> Bool {
  pages_back == 0 or 0 < pages_back < coats.size.ceil_div(page_size)
}

pub fn page_of(coats: [Coat], pages_back: Int) -> Page {
  require has_page(coats, pages_back)

  later = pages_back * page_size
  end = coats.size - later
  earlier = max(end - page_size, 0)
  Page { earlier, coats: coats[earlier..end], later }
}
