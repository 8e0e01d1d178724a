// A request's trip to its site, and its answer's trip back.
//
// Each request ends exactly once. Its crawler awaits it until `cross_network` finds that it can't
// be in time, and schedules the timeout. `serve` schedules the answer only if it's still awaited.
part of simulation

// A request that's on its way, or whose answer is.
data Fetch {
  url: Url,
  term: Term,
  sent_at: Millis,
  is_awaited: Bool = true,
  position: Int? = none,  // Where it is among its site's requests, once it has arrived.
}

// Returns how long one leg of the trip takes, or none if it's lost.
fn World.cross_network(edit self, edit fetch: Fetch) -> Millis? {
  delay = @network.web_delay()
  time_left = fetch.sent_at + @setup.timeout - @now
  is_in_time = delay is some(length) and length < time_left
  if fetch.is_awaited and not is_in_time {
    fetch.is_awaited = false
    @schedule(time_left, :answer(fetch, :timed_out))
  }

  delay
}

// Giving up doesn't call a request back, so one that's late still arrives.
fn World.begin_fetch(edit self, url: Url, term: Term) {
  var fetch = Fetch { url, term, sent_at: @now }
  if @cross_network(edit fetch) is some(delay) { @schedule(delay, :arrival(fetch)) }
}

// A request reaches its site.
fn World.serve(edit self, take fetch: Fetch) {
  site = fetch.url.site
  answer: Answer = if @rng.below(100) < @busy {
    :busy(@web.sites[site].pause + 1000 * @rng.between(1, 6))
  } else {
    :content(@web.content(fetch.url))
  }

  fetch.position = @timelines[site].requests.size
  if @cross_network(edit fetch) is some(delay) and fetch.is_awaited {
    @schedule(delay, :answer(fetch, answer))
  }

  sender = fetch.term.crawler
  @audit.on_request(site, sender, @now)
  @timelines[site].requests.push(Request {
    time: @now,
    sent_at: fetch.sent_at,
    crawler: sender,
    url: fetch.url,
    answer,
    is_heard: false,
  })
}

fn World.deliver_answer(edit self, fetch: Fetch, answer: Answer) {
  // A crash breaks the connection.
  up_since = @machines[fetch.term.crawler].up_since else return
  if up_since > fetch.sent_at { return }

  if answer is not :timed_out {
    position = fetch.position else panic("only a request that arrived is answered")
    @timelines[fetch.url.site].requests[position].is_heard = true
  }

  match answer {
    :content(content) => @headway.note(fetch.url, content, @now)
    :busy(retry_after) => @audit.on_delay(fetch.url.site, fetch.term, @now + retry_after)
    :timed_out => {}
  }

  @step(fetch.term.crawler, (edit crawler, clock, edit _out) => {
    crawler.on_answer(fetch.url.site, fetch.term, answer, clock)
  })
}
