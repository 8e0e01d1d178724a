// Finds the requests that came during a retry delay, as the site sees it. Most break no rule, since
// their crawlers couldn't have known of the delay.
import ./audit { Breach }
import ./timeline { Request, Timeline }

// How a delay came to be missed: a crawler was told of it but didn't save it, or none was told.
pub type MissedDelay = unsaved | answer_lost

// How many requests missed a delay in each way. One that's a breach isn't counted as well.
pub fn count(timelines: [Timeline], breaches: [Breach]) -> Map<MissedDelay, Int> {
  var counts = Map.of(MissedDelay.all, missed => (missed, 0))
  for site, timeline in timelines {
    for at, found in find(timeline.requests) {
      missed = found else continue
      if not breaches.has(:ignored_delay(site, timeline.requests[at].time)) {
        counts.increment(missed)
      }
    }
  }

  counts
}

spec fn is_during_delay(request: Request, earlier: Request) -> Bool {
  earlier.answer is :busy(delay) and request.time - earlier.time < delay
}

spec fn is_missed_at(requests: [Request], at: Int, missed: MissedDelay?) -> Bool {
  (missed is not none) == requests[..at].any(earlier => is_during_delay(requests[at], earlier))
    and (missed is some(:unsaved))
      == requests[..at].any(earlier => is_during_delay(requests[at], earlier) and earlier.is_heard)
}

// Has an item for each of a site's requests. A delay runs from when the site gave it.
fn find(requests: [Request]) -> List<MissedDelay?> {
  claim result.size == requests.size
  claim every at, missed in result { is_missed_at(requests, at, missed) }

  var found = List<MissedDelay?>(), heard_until = Int.min_value(), lost_until = Int.min_value()
  for next, request in requests {
    invariant every other in requests {
      (other.time < heard_until)
        == requests[..next].any(earlier => is_during_delay(other, earlier) and earlier.is_heard)
    }

    invariant every other in requests {
      (other.time < lost_until)
        == requests[..next].any(earlier => is_during_delay(other, earlier) and not earlier.is_heard)
    }

    found.push(
      if request.time < heard_until {
        :unsaved
      } else if request.time < lost_until {
        :answer_lost
      } else {
        none
      }
    )

    :busy(delay) = request.answer else continue
    edit until = if request.is_heard { heard_until } else { lost_until }
    until = max(until, request.time + delay)
  }

  found
}
