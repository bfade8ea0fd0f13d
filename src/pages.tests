test "the pages hold the whole list in order, and only the earliest is short" {
  (size, page_sizes): (Size, List<Int>) =
    each((0, [0]), (1, [1]), (16, [16]), (17, [1, 16]), (32, [16, 16]), (33, [1, 16, 16]))
  coats = List.filled_by(size, index => Coat { giver: :asha, amount: index + 1, source: :powder })
  expect not has_page(coats, -1) and not has_page(coats, page_sizes.size)

  var seen = List<Coat>()
  for index, expected_size in page_sizes {
    page = page_of(coats, page_sizes.size - 1 - index)
    expect page.earlier == seen.size and page.coats.size == expected_size
    seen.extend(page.coats)
    expect page.later == size - seen.size
  }

  expect seen == coats
}
