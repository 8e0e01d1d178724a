import ./helpers { reachable }

type Few = Int where 1 <= it <= 5
type Rate = Int where 0 <= it <= 30

// Expects a finished crawl that kept the rules. It checks again what it can without the audit.
fn expect_complete(run: Run) {
  expect run.is_finished
  expect run.audit.breaches == []
  for site, timeline in run.timelines {
    for index in 1..timeline.requests.size {
      expect timeline.requests[index].time - timeline.requests[index - 1].time
        >= run.web.sites[site].pause
    }
  }

  addresses = reachable(run.web).keys().sorted_by(url => (url.site, url.path))
  expect run.inventory.pages.map(page => page.url)
    == addresses.filter(url => run.web.content(url) is :page(_))
  expect run.inventory.unsettled == []
  others = run.inventory.pages.flat_map(page => page.redirects)
    + run.inventory.dead
    + run.inventory.looping
  expect others.sorted_by(url => (url.site, url.path))
    == addresses.filter(url => run.web.content(url) is not :page(_))
}

test "without faults, each site has one owner and each address is requested once" (
  seed: u32,
  site_count: Few,
  keeper_count: Few,
) {
  crawl = run(Scenario { seed, site_count, page_count: 4, keeper_count })
  expect_complete(crawl)
  for site, timeline in crawl.timelines {
    expect timeline.handovers.size == 1
    expect timeline.requests.size == crawl.web.sites[site].contents.size
  }
}

test "a faulty network breaks no rule" (
  seed: u32,
  keeper_count: Few,
  loss: Rate,
  repeats: Rate,
  late: Rate,
  busy: Rate,
) {
  faults = Faults { loss, repeats, late }
  expect_complete(run(Scenario { seed, site_count: 3, page_count: 4, keeper_count, faults, busy }))
}

test "a run gives up if nothing gets through" {
  crawl = run(Scenario {
    seed: 1,
    site_count: 2,
    page_count: 2,
    keeper_count: 3,
    faults: Faults { loss: 100 },
  })

  expect not crawl.is_finished and crawl.ended_at == patience
  expect crawl.audit.breaches == [] and crawl.inventory.pages == []
}
