import ./patch { Coat }

// Shorter names and numbers never take more rows than these do.
test "the longest totals and the longest page fit below the shirt" {
  var patch = Patch.new()
  for giver in Friend.all {
    patch.receive(Coat { giver, amount: 99_999, source: :powder })
  }

  coats = List.filled(16, Coat { giver: :esha, amount: 99_999, source: :water })
  page = Page { earlier: 999_999, coats, later: 999_999 }
  rows = totals(patch) + history(each(Part.all), page)
  expect rows.size <= 6 and rows.all(row => tui.row_width(row) <= 80)
}
