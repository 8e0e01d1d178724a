import ./helpers { reachable }

type Few = Int where 1 <= it <= 12

test "every invented address can be reached" (seed: u32, site_count: Few, page_count: Few) {
  var rng = random.new(seed)
  web = invent(site_count, page_count, edit rng)
  expect reachable(web).size == web.sites.sum(site => site.contents.size)
  expect web.sites.all(site => site.contents.count(content => content is :page(_)) == page_count)
}

test "a web has redirects between sites, chains and loops of them, and dead addresses" {
  var rng = random.new(1)
  web = invent(4, 50, edit rng)
  contents = web.sites[0].contents
  expect contents.any(content => content is :redirect(to) and to.site != 0)
  expect contents.any(content => content is :redirect(to) and web.content(to) is :redirect(_))
  expect contents.has(:missing)
  expect contents.any(
    content => content is :redirect(to)
      and web.content(to) is :redirect(back)
      and web.content(back) == content
  )
}

test "different addresses have different names" {
  var names = Set<Text>()
  for site in 0..35 {
    for path in 0..35 { expect names.add(Url { site, path }.name()) }
  }
}

expect home(0).name() == "docs.example/"
expect Url { site: 11, path: 2 }.name() == "shop2.example/story-2"
