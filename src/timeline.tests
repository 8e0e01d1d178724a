import ./draws { draw_turmoil, run_with }
import ./reader { read_timelines }
import ./report
import ./simulation { run_noting_departures }

test "a timeline says what each new owner took over, and how long it had to wait" {
  crawl = run_with("join@5s join@9s join@13s", 1, busy: 30)
  expect crawl.timelines.any(timeline => timeline.takeovers.any(takeover => takeover.queued > 1))
  expect crawl.timelines.any(timeline => timeline.takeovers.any(takeover => takeover.wait > 2000))
  for timeline in crawl.timelines {
    expect timeline.takeovers[0].queued == 1 and timeline.takeovers[0].wait == 0
    for takeover in timeline.takeovers {
      next = timeline.requests.first_where(request => request.time > takeover.time) else continue
      expect next.time >= takeover.time + takeover.wait
    }
  }
}

test "each request's line ends with just the notes that apply, in order" {
  set_time_limit(120s)
  var kinds = Set<List<Text>>()
  for seed in 0..200 {
    (crawl, sent_at) = run_noting_departures(draw_turmoil(seed))
    for site, lines in read_timelines(report.write(crawl, false)) {
      for at, line in lines {
        :request(request) = line.deed else continue
        above = lines[..at]
        position = above.count(other => other.deed is :request(_))
        takeover = above.last_where(other => other.deed is :takeover(_)) else panic("it's owned")
        is_repeat = above.any(other => {
          other.deed is :request(earlier)
            and earlier.path == request.path
            and earlier.status != "429"
            and not earlier.is_lost()
        })

        var notes = List<Text>()
        if not crawl.timelines[site].requests[position].is_heard { notes.push("answer lost") }
        if sent_at[site][position] < takeover.time { notes.push("sent before the takeover") }
        if is_repeat { notes.push("earlier visit not saved in time") }
        expect request.notes == notes
        kinds.add(notes)

        // No crawler seems to break its own wait without a reason.
        if takeover.deed is :takeover(wait) and takeover.crawler == line.crawler {
          expect line.time >= takeover.time + wait or request.notes.has("sent before the takeover")
        }
      }
    }
  }

  // Each note has come alone, and after "answer lost". src/report.tests has all three at once.
  expect kinds.size == 6
}
