fn entry(id: MessageId, importance: Int = 10) -> Entry {
  Entry { id, importance, needs: 955, expires: 1_799_496_000, heading: copy "met-storm".bytes }
}

test "an entry is printed as one line" {
  expect line_of(entry(1_799_306_539_306_539_723, 100))
    == "1799306539306539723 met-storm importance=100 needs=955 expires=2027-01-09T12:00:00Z"
  expect line_of(Entry { ..entry(1), expires: 400_000_000_000 })
    .ends_with("expires=+014645-06-30T15:06:40Z")
}

test "replies that overlap print each entry once, and no more than were asked for" {
  var errand = Errand(1_000, :list(Page { count: 4, after: calling.start_of_list }))
  all = [entry(9, 100), entry(1), entry(2), entry(3), entry(4)]
  expect errand.hear(:entries(copy all[..2])) == all[..2].map(line_of)
  expect errand.hear(:entries(copy all[..2])).is_empty()
  expect errand.hear(:entries(copy all[..3])) == [line_of(all[2])]
  expect errand.hear(:entries(copy all[2..])) == [line_of(all[3])]
  expect errand.request == :list(Page { count: 0, after: all[3].rank() })
}
