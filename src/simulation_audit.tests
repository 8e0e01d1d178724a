// Real crawlers break no rule, so they can't show that the audit is watching. These tests have a
// crawler misbehave, and expect the run's audit to name the breach.
import ./draws { run_with }
import ./keeper { SiteCopy }
import ./messages { Batch }
import ./report

fn World.force_acknowledgment(edit self) {
  @force(0, :send(1, :acknowledged(rogue, Batch { from_site: 0, to_site: 0, urls: [link] })))
}

// Returns when the request reached the site.
fn World.force_request(edit self, id: Int) -> ignorable Millis {
  @force(id, :fetch(link, Term { number: 1, crawler: id }))
  @run_for(100)
  @timelines[0].requests.last()?.time else panic("the request arrives")
}

// Runs until a crawler has just been given a retry delay, and returns that request.
fn World.run_to_delay(edit self) -> Fetch {
  loop {
    next = copy (@agenda.peek() else panic("a check is always scheduled"))
    @advance()
    if next.event is :answer(fetch, :busy(_)) { return fetch }
  }
}

// Pauses and retry delays

test "the audit sees a request during the pause" {
  var world = small_world()
  world.force_request(0)
  time = world.force_request(1)
  expect world.run_to_end().audit.breaches.has(:too_soon(0, time))
}

test "the audit sees a request during a retry delay, and knows whom the delay binds" {
  (sender, saved_by, is_bound) = each((0, 0, true), (1, 1, false), (1, 2, true))
  var world = small_world(busy: 100)
  world.force_request(0)
  world.force_save([0, 1].first_items(saved_by))
  world.run_for(800)
  time = world.force_request(sender)
  expect world.audit.breaches.has(:ignored_delay(0, time)) == is_bound

  printed = report.write(world.close(:stuck), true)
  expect printed.count("came during") == Int(not is_bound)
  expect is_bound or printed.contains("\n1 request came during a retry delay that the last owner")
}

test "the audit knows when a retry delay ends" {
  is_early = each(true, false)
  var world = small_world(busy: 100)
  world.apply(:crash(2))
  world.apply(:split([1]))
  world.force(0, :fetch(link, rogue))
  heard = world.run_for(100).first_where(scheduled => scheduled.event is :answer(_, _))
  some(agenda.Scheduled { time, event: :answer(_, :busy(retry_after)), .. }) =
    heard else panic("the site is busy")
  world.run_for(time + retry_after - world.now - Int(is_early))
  world.serve(Fetch { url: link, term: rogue, sent_at: world.now })
  expect world.audit.breaches == if is_early { [:ignored_delay(0, world.now)] } else { [] }
}

// The audit excuses every delay that wasn't saved. This excuses a request only if some crawler was
// down or cut off in the second before it.
test "however an owner's term ends, its retry delay binds the crawlers that it's in touch with" {
  seed = each(0..100)
  var rng = random.new(seed), outages = List<(Millis, Millis)>()
  plan = Plan.calm(rng.between(1, 5))
  var world = World.start(Scenario { seed, site_count: 3, page_count: 1, plan, busy: 100 })
  for _ in 0..5 {
    fetch = world.run_to_delay()
    owner = fetch.term.crawler
    world.run_for(rng.below(30))
    if rng.chance(0.5) { world.apply(:join) }
    if rng.chance(0.3) {
      usurper = Term { ..fetch.term, number: fetch.term.number + 1 }
      world.force(owner, :send(owner, :reply(fetch.url.site, fetch.term, :refused(usurper))))
    } else {
      (start, is_crash) = (world.now, rng.chance(0.5))
      world.apply(if is_crash { :crash(owner) } else { :split([owner]) })
      world.run_for(rng.below(2500))
      world.apply(if is_crash { :restart(owner) } else { :heal })
      outages.push((start, world.now))
    }

    world.run_for(rng.below(6000))
  }

  for timeline in world.timelines {
    var quiet_until = 0
    for request in timeline.requests {
      expect request.time >= quiet_until
        or outages.any(((start, end)) => start <= request.time <= end + 1000)
      if request.is_heard and request.answer is :busy(retry_after) {
        quiet_until = max(quiet_until, request.time + retry_after)
      }
    }
  }
}

// Links and pages

test "the audit of a real run has seen links acknowledged" {
  expect run_with("", 1).audit.acknowledged_count() > 20
}

test "the audit sees a link acknowledged before most keepers have it" {
  copies = each(0..=3)
  var world = small_world()
  world.force_save([2, 1, 0].first_items(copies))
  world.force_acknowledgment()
  expect world.audit.breaches == if copies < 2 { [:lost_link(link)] } else { [] }
}

test "the audit sees a new owner that lacks an acknowledged link" {
  var world = small_world()
  world.force_save([0, 1])
  world.force_acknowledgment()
  term = Term { number: 2, crawler: 1 }
  world.force(1, :took_over(Takeover { site: 0, term, book: Book.new(), wait: 0 }))
  expect world.audit.breaches == [:lost_link(link)]
}

test "the audit sees a replacement that leaves an acknowledged link with too few keepers" {
  var world = small_world()
  world.force_save([0, 1])
  world.force_acknowledgment()
  world.apply(:replace(0))
  empty = Message.copies(1, [SiteCopy { book: Book.new(), wait: 0 }])
  for keeper in [1, 2] { world.force(keeper, :send(3, empty)) }
  world.run_for(100)
  expect world.succession.roster.keepers == [3, 1, 2] and world.audit.breaches == [:lost_link(link)]
}

test "the audit doesn't count a replaced keeper's copy" {
  var world = small_world()
  world.apply(:split([0]))
  world.apply(:replace(0))
  world.run_for(1000)
  world.force_save([0])
  renewed = Term { ..rogue, epoch: 1 }
  world.force(1, :send(1, :ask(0, renewed, save_of_link)))
  world.run_for(100)
  expect world.machines.map(machine => machine.book(0).has(link)) == [true, true, false, false]
  world.force_acknowledgment()
  expect world.audit.breaches == [:lost_link(link)]
}

test "the audit sees a page that a finished crawl missed" {
  var world = small_world()
  unlinked = Url { site: 0, path: world.web.sites[0].contents.size }
  world.web.sites[0].contents.push(:page([]))
  crawl = world.run_to_end()
  expect crawl.is_finished and crawl.audit.breaches == [:miscounted(unlinked)]
}
