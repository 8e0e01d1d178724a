import ./draws { draw_ruin, run_with }
import ./helpers { book_with }
import ./keeper { SiteCopy }
import ./models { all_requests, largest_group }
import ./report

// When a run ends

test "a run gives up if nothing gets through" {
  crawl = run(Scenario {
    seed: 1,
    site_count: 2,
    page_count: 2,
    plan: Plan.calm(3),
    faults: Faults { loss: 100 },
  })

  expect not crawl.is_finished and crawl.ended_at == patience
  expect crawl.audit.breaches == [] and crawl.inventory.pages == []
}

test "a crawl that keeps making progress isn't given up" {
  crawl = run(Scenario { seed: 1, site_count: 1, page_count: 600, plan: Plan.calm(1), busy: 30 })
  expect crawl.is_finished and crawl.ended_at > patience
}

test "a crawl isn't called finished on the word of half of the keepers" {
  var world = World.start(Scenario { seed: 1, site_count: 1, page_count: 3, plan: Plan.calm(4) })
  expect world.run_to_end().is_finished
  world.apply(:crash(0))
  expect world.check_for_end() == :finished
  world.apply(:crash(1))
  expect world.check_for_end() is none
}

test "a crawl that loses most keepers stops, and keeps what it found" {
  crawl = run_with("join@3s crash:1@8s crash:2@8s", 1)
  expect not crawl.is_finished and crawl.audit.breaches == []
  expect all_requests(crawl).all(request => request.time < 8700)
  expect not crawl.inventory.pages.is_empty() and not crawl.inventory.unsettled.is_empty()
}

// Whose disks the lists come from

test "only a stuck crawl's inventory is read from the disk of a keeper that's down" {
  (outcome, is_down) = (each(Outcome.all), each(false, true))
  var world = small_world()
  world.force_save([1])
  if is_down { world.apply(:crash(1)) }
  expect world.close(outcome).inventory.unsettled.has(link) == (outcome is :stuck or not is_down)
}

test "the lists come from a newcomer that's under way, and never from a replaced keeper" {
  outcome = each(Outcome.all)
  var world = small_world()
  world.apply(:split([0]))
  world.apply(:replace(0))
  world.run_for(1000)
  world.force_save([0])

  // Crawler 4 gets one keeper's copies, with a link that nobody else has.
  other_link = Url { site: 0, path: 2 }
  world.apply(:replace(1))
  world.force(1, :send(4, :copies(2, [SiteCopy { book: book_with(other_link), wait: 0 }])))
  world.run_for(60)

  crawl = world.close(outcome)
  expect crawl.replacements.map(replacement => replacement.done_at) is [some(_), none]
  expect crawl.inventory.unsettled == [other_link]
}

// The audit sees to it that these addresses include every acknowledged link.
test "a stuck crawl's report shows each address and each page on any keeper's disk, once" {
  set_time_limit(120s)
  seed = each(0..40)
  var rng = random.new(seed)
  var world = World.start(Scenario {
    seed,
    site_count: 4,
    page_count: 30,
    plan: draw_ruin(edit rng),
    faults: Faults { loss: rng.below(30), late: rng.below(30) },
  })

  crawl = world.run_to_end()
  expect not crawl.is_finished and crawl.audit.breaches == []

  var addresses = Set<Text>(), pages = Set<Url>()
  for keeper in world.machines[..world.setup.keeper_count] {
    for replica in keeper.crawler.disk.replicas {
      for url, progress in replica.book.entries {
        addresses.add(url.name())
        if progress is :visited(:page(_)) { pages.add(url) }
      }
    }
  }

  lists = report.write(crawl, false).cut_text("Timeline of ").0.replace(",", "")
  shown = lists.words().filter(word => word.contains(".example/")).map(word => "{word}")
  expect shown.sorted() == addresses.keys().sorted()
  expect Set.of(crawl.inventory.pages.map(page => page.url)) == pages
}

// Why a crawl is stuck

// No request gets through, so each of these crawls is stuck. Its plan is cut off before the
// repairs.
test "a stuck crawl blames the keepers just when no majority of them is up and in touch" {
  set_time_limit(120s)
  var rng = random.new(each(0..60))
  (keeper_count, incident_count) = (rng.between(1, 6), rng.below(12))
  invented = Plan.invent(keeper_count, incident_count, edit rng)
  plan = Plan.of(keeper_count, invented.incidents[..incident_count])
  crawl =
    run(Scenario { seed: 1, site_count: 1, page_count: 1, plan, faults: Faults { loss: 100 } })

  group = largest_group(crawl, crawl.ended_at)
  needed = (keeper_count + 1).ceil_div(2)
  reason: Text = if group < needed {
    "Too few keepers are up and in touch: {group} of {keeper_count}, with {needed} needed."
  } else {
    "Enough keepers are up, but no new address was answered for ten minutes."
  }

  for is_brief in [false, true] {
    lines = report.write(crawl, is_brief).lines()
    stuck_at =
      lines.find_where(line => line.starts_with("The crawl got stuck")) else panic("it's stuck")
    expect lines[stuck_at + 1] == reason
  }
}
