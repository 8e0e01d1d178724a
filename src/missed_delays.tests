import ./draws { draw_turmoil }
import ./helpers { busy }
import ./reader { read_timelines }
import ./report
import ./simulation

test "a short delay doesn't end a longer one, and a request just at the end isn't during it" {
  requests = [
    busy(0, 5000),
    busy(1000, 2000, is_heard: true),
    busy(2000, 500, is_heard: true),
    busy(2999, 1),
    busy(3000, 1),
    busy(4999, 1),
    busy(5000, 1),
  ]

  expect find(requests)
    == [none, :answer_lost, :unsaved, :unsaved, :answer_lost, :answer_lost, none]
}

// The lines that a reader of the timelines expects the verdict to end with.
fn expected_counts(printed: Str) -> List<Text> {
  var unsaved = 0, lost = 0
  for lines in read_timelines(printed) {
    for at, line in lines {
      if line.deed is not :request(_) { continue }
      causes = lines[..at].filter_map(above => match above.deed {
        :request(request) if request.status == "429" and line.time - above.time < request.delay =>
          request
        else => none
      })

      if causes.is_empty() { continue }
      if causes.all(cause => cause.is_lost()) { lost += 1 } else { unsaved += 1 }
    }
  }

  var expected = List<Text>()
  for (count, ending) in [
    (unsaved, "that the last owner hadn't managed to save"),
    (lost, "whose answer was lost"),
  ] {
    noun = if count == 1 { "request" } else { "requests" }
    if count > 0 {
      expected.push("{count} {noun} came during a retry delay {ending}.")
    }
  }

  expected
}

test "the verdict's counts are what a reader gets from the timelines" {
  set_time_limit(120s)
  var kinds = Set<(Bool, Int)>()
  for seed in 0..200 {
    crawl = simulation.run(draw_turmoil(seed))
    expected = expected_counts(report.write(crawl, false))
    expect crawl.audit.breaches == []
    kinds.add((crawl.is_finished, expected.size))
    for is_brief in [false, true] {
      printed = report.write(crawl, is_brief)
      expect printed.count("came during") == expected.size
      expect printed.lines().last_items(expected.size).map(line => copy line) == expected
    }
  }

  // Finished and stuck crawls have each had neither line, one of them, and both.
  expect kinds.size == 6
}
