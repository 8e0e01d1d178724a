// What a run should have come to, worked out with none of the program's own reckoning.
import ./helpers { reachable }
import ./report
import ./simulation { Run }
import ./sites { Millis, Url, Web }
import ./timeline { Request }

pub fn all_requests(run: Run) -> List<Request> {
  run.timelines.flat_map(timeline => timeline.requests)
}

pub fn has_missed_delay(run: Run) -> Bool { report.write(run, true).contains("came during") }

// Expects a finished crawl that kept the rules. It checks again what it can without the audit.
pub fn expect_complete(run: Run) {
  expect run.is_finished
  expect run.audit.breaches == []
  for site, timeline in run.timelines {
    for index in 1..timeline.requests.size {
      expect timeline.requests[index].time - timeline.requests[index - 1].time
        >= run.web.sites[site].pause
    }

    // Whatever a new owner is said to have visited or queued is on the timeline somewhere.
    requested = Set.of(timeline.requests.map(request => request.url))
    for takeover in timeline.takeovers {
      expect takeover.visited + takeover.queued <= requested.size
    }
  }

  addresses = reachable(run.web).keys().sorted_by(url => (url.site, url.path))
  expect run.inventory.pages.map(page => page.url)
    == addresses.filter(url => run.web.content(url) is :page(_))
  expect run.inventory.unsettled == []
  others = run.inventory.pages.flat_map(page => page.redirects)
    + run.inventory.dead
    + run.inventory.looping
  expect others.sorted_by(url => (url.site, url.path))
    == addresses.filter(url => run.web.content(url) is not :page(_))

  expect run.inventory.dead.all(url => run.web.content(run.web.end_of(url)) is :missing)
  expect run.inventory.looping.all(url => run.web.content(run.web.end_of(url)) is :redirect(_))
  for page in run.inventory.pages {
    expect page.redirects.all(url => run.web.end_of(url) == page.url)
    expect page.link_count == run.web.content(page.url).leads_to().size
  }
}

// Follows the web's own redirects, for longer than any chain that ends.
fn Web.end_of(self, start: Url) -> Url {
  var url = start
  for _ in 0..@sites.sum(site => site.contents.size) {
    :redirect(to) = @content(url) else break
    url = to
  }

  url
}

// The most keepers that are up and in touch at `time`, and with each of `others`. It tries every
// set of them.
pub fn largest_group(run: Run, time: Millis, others: [Int] = []) -> Int {
  var down = Set<Int>(), side = List<Int>(), largest = 0
  var places = List.filled_by(run.keeper_count, id => copy [id][..])
  var crawler_count = run.keeper_count, turn = 0, is_waiting = false
  for incident in run.incidents.filter(incident => incident.time <= time) {
    match incident.action {
      :join => crawler_count += 1
      :replace(keeper) => {
        is_done = run.replacements[turn].done_at is some(done_at) and done_at <= time
        if not is_waiting and places.find([keeper]) is some(place) {
          places[place] = if is_done { [crawler_count] } else { [keeper, crawler_count] }
        }

        is_waiting = not is_done
        turn += 1
        crawler_count += 1
      }
      :crash(id) => down.add(id)
      :restart(id) => down.swap_remove(id)
      :split(cut_off) => side = cut_off
      :heal => side = []
    }
  }

  for bits in 0..(1 << run.keeper_count) {
    chosen = List.filled_by(run.keeper_count, at => at).filter(at => (bits >> at) % 2 == 1)
    group = chosen.flat_map(at => places[at]) + others
    if group.all(a => not down.has(a) and group.all(b => side.has(a) == side.has(b))) {
      largest = max(largest, chosen.size)
    }
  }

  largest
}
