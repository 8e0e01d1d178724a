type Few = Int where 1 <= it <= 30

test "shares differ by at most one, in whatever order the crawlers were met" (
  site_count: Few,
  crawler_count: Few,
) {
  crawlers = List.filled_by(crawler_count, index => 3 * index)
  owners = assign(site_count, crawlers)
  expect owners.size == site_count and owners.all(owner => crawlers.has(owner))
  expect owners == assign(site_count, crawlers.reversed())
  for crawler in crawlers {
    load = owners.count(owner => owner == crawler)
    expect site_count / crawler_count <= load <= site_count.ceil_div(crawler_count)
  }
}

test "most sites stay put when a fifth crawler joins" {
  before = assign(100, [0, 1, 2, 3])
  after = assign(100, [0, 1, 2, 3, 4])
  expect List.filled_by(100, site => before[site] == after[site]).count(stays => stays) >= 67
}

test "a peer gets sites when it's heard from, and loses them when it falls silent" {
  var peers = Peers.new(0, Roster.first(1), 2)
  peers.hear(5, Heartbeat { known: [0, 5, 6], held: [1] }, 100)
  expect peers.known == Set.of([0, 5, 6])
  peers.drop_silent(1599)
  expect peers.owners.sorted() == [0, 5]
  expect peers.is_held_by_another(1) and not peers.is_held_by_another(0)
  peers.drop_silent(1600)
  expect peers.owners == [0, 0] and not peers.is_held_by_another(1)
}
