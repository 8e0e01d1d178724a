// Writes a run up for a person to read.
import unicode
import ./audit { Breach }
import ./mandate
import ./missed_delays { MissedDelay }
import ./plan { Action }
import ./simulation { Replacement, Run }
import ./sites { Millis, Url, site_name }
import ./timeline { Note, Request, TakeoverRecord, Timeline }

const chart_width = 72

pub fn crawler_name(id: Int) -> Text { "c{id + 1}" }

pub fn seconds(time: Millis) -> Text { "{time / 1000}.{(time % 1000).zero_pad(3)}s" }

fn section(title: Str, rows: [List<Text>], alignments: [unicode.Align]) -> Text {
  var text = "{title}\n"
  for line in unicode.format_table(rows, alignments).lines() { text.add("  {line}\n") }
  text
}

// A brief report leaves out the inventory and the timelines.
pub fn write(run: Run, is_brief: Bool) -> Text {
  var parts = List<Text>()
  if not is_brief {
    parts.push(list_inventory(run))
    for site in 0..run.timelines.size { parts.push(list_timeline(run, site)) }
  }

  if not run.incidents.is_empty() { parts.push(list_incidents(run)) }
  if not run.replacements.is_empty() { parts.push(list_replacements(run)) }
  parts.push(chart(run))
  parts.push(summarize_sites(run))
  parts.push(verdict(run))
  parts.join("\n")
}

fn list_inventory(run: Run) -> Text {
  var rows = List<List<Text>>()
  for page in run.inventory.pages {
    also = if page.redirects.is_empty() { "" } else { "also from {names(page.redirects)}" }
    rows.push([page.url.name(), page.link_count.with_noun("link", "links"), also])
  }

  var text = section("Inventory: {rows.size.with_noun("page", "pages")}", rows, [])
  others: List<(Text, List<Url>)> = [
    ("Dead links", run.inventory.dead),
    ("Endless redirects", run.inventory.looping),
    ("Not reached", run.inventory.unsettled),
  ]
  for (title, urls) in others {
    if not urls.is_empty() {
      text.add("\n" + section(title, urls.map(url => [url.name()]), []))
    }
  }

  text
}

fn names(urls: [Url]) -> Text { urls.map(url => url.name()).join(", ") }

fn list_timeline(run: Run, site: Int) -> Text {
  var rows = List<List<Text>>()
  for entry in run.timelines[site].entries() {
    rows.push(match entry {
      :takeover(takeover) => [
        seconds(takeover.time),
        "",
        crawler_name(takeover.crawler),
        describe_takeover(takeover),
      ]
      :request(request, gap, notes) => [
        seconds(request.time),
        gap.map(length => "+{seconds(length)}") else "",
        crawler_name(request.crawler),
        describe_request(request, notes),
      ]
    })
  }

  title =
    "Timeline of {site_name(site)}, which requires a pause of {seconds(run.web.sites[site].pause)}"
  section(title, rows, [:right, :right])
}

fn describe_takeover(takeover: TakeoverRecord) -> Text {
  text = "takes over with {takeover.visited} visited and {takeover.queued} queued"
  if takeover.wait > 0 { "{text}, and must wait {seconds(takeover.wait)}" } else { text }
}

fn describe_request(request: Request, notes: [Note]) -> Text {
  answer: Text = match request.answer {
    :content(:page(_)) => "200"
    :content(:redirect(to)) => "301 to {to.name()}"
    :content(:missing) => "404"
    :busy(retry_after) => "429 retry after {seconds(retry_after)}"
    :timed_out => panic("a site answers every request that reaches it")
  }

  var text = "GET {request.url.path_name()} {answer}"
  for note in notes { text.add(" ({describe_note(note)})") }
  text
}

table describe_note(note: Note) -> Str {
  :answer_lost           => "answer lost"
  :sent_before_takeover  => "sent before the takeover"
  :earlier_visit_unsaved => "earlier visit not saved in time"
}

fn list_incidents(run: Run) -> Text {
  var rows = List<List<Text>>(), crawler_count = run.keeper_count
  for incident in run.incidents {
    rows.push([seconds(incident.time), describe_action(incident.action, crawler_count)])
    if incident.action.adds_crawler() { crawler_count += 1 }
  }

  section("Incidents", rows, [:right])
}

fn describe_action(action: Action, crawler_count: Int) -> Text {
  match action {
    :join => "{crawler_name(crawler_count)} joins"
    :replace(id) => "{crawler_name(crawler_count)} joins to replace {crawler_name(id)}"
    :crash(id) => "{crawler_name(id)} crashes"
    :restart(id) => "{crawler_name(id)} restarts"
    :split(side) => "the network cuts off {side.map(id => crawler_name(id)).join(", ")}"
    :heal => "the network heals"
  }
}

fn list_replacements(run: Run) -> Text {
  section("Replacements", run.replacements.map(next => [describe_replacement(next)]), [])
}

fn describe_replacement(replacement: Replacement) -> Text {
  outcome = replacement.done_at.map(time => "done at {seconds(time)}") else "not done"
  "{crawler_name(replacement.newcomer)} for {crawler_name(replacement.keeper)}: {outcome}"
}

// Draws a row for each crawler that owned a site, so that a takeover shows as a step.
fn chart(run: Run) -> Text {
  column_length = (run.ended_at + 1).ceil_div(chart_width)
  var rows = List<List<Text>>()
  for site, timeline in run.timelines {
    var label = site_name(site)
    for owner in Set.of(timeline.takeovers.map(takeover => takeover.crawler)) {
      rows.push([
        replace(edit label, ""),
        crawler_name(owner),
        draw_row(timeline, owner, column_length),
      ])
    }
  }

  section(
    "Requests, at {seconds(column_length)} a column (> takeover, | request, ! retry delay)",
    rows,
    [],
  )
}

// Where marks share a column, a retry delay hides a request, and a request hides a takeover.
fn draw_row(timeline: Timeline, owner: Int, column_length: Millis) -> Text {
  var marks: List<Text> = List.filled(chart_width, ".")
  for takeover in timeline.takeovers {
    if takeover.crawler == owner { marks[takeover.time / column_length] = ">" }
  }

  for request in timeline.requests {
    edit mark = marks[request.time / column_length]
    if request.crawler != owner or mark == "!" { continue }
    mark = if request.answer is :busy(_) { "!" } else { "|" }
  }

  marks.join("")
}

fn summarize_sites(run: Run) -> Text {
  var rows: List<List<Text>> = [["site", "pages", "requests", "pause", "shortest gap", "owners"]]
  var page_counts = List.filled(run.timelines.size, 0)
  for page in run.inventory.pages { page_counts[page.url.site] += 1 }

  for site, timeline in run.timelines {
    rows.push([
      site_name(site),
      "{page_counts[site]}",
      "{timeline.requests.size}",
      seconds(run.web.sites[site].pause),
      timeline.gaps().min().map(gap => seconds(gap)) else "-",
      timeline.takeovers.map(takeover => crawler_name(takeover.crawler)).join(" "),
    ])
  }

  section("Sites", rows, [:left, :right, :right, :right, :right])
}

fn verdict(run: Run) -> Text {
  var lines = List<Text>()
  if run.is_finished {
    lines.push("The crawl finished at {seconds(run.ended_at)}.")
  } else {
    lines.push(
      "The crawl got stuck, and was given up at {seconds(run.ended_at)}. The inventory may be incomplete."
    )
    lines.push(explain_stuck(run))
  }

  for breach in run.audit.breaches { lines.push("BROKEN: {describe_breach(breach)}.") }
  if run.audit.breaches.is_empty() {
    links = run.audit.acknowledged_count().with_noun("acknowledged link", "acknowledged links")
    lines.push("Every pause was kept, and no page is listed twice.")

    // A stuck crawl's links are all listed too, but some may never be visited.
    if run.is_finished { lines.push("Of {links}, none was lost.") }
  }

  for missed, count in missed_delays.count(run.timelines, run.audit.breaches) {
    if count == 0 { continue }
    requests = count.with_noun("request", "requests")
    lines.push("{requests} came during a retry delay {describe_missed_delay(missed)}.")
  }

  lines.join("\n") + "\n"
}

table describe_missed_delay(missed: MissedDelay) -> Str {
  :unsaved     => "that the last owner hadn't managed to save"
  :answer_lost => "whose answer was lost"
}

fn explain_stuck(run: Run) -> Text {
  needed = mandate.majority_of(run.keeper_count)
  if run.keepers_in_touch >= needed {
    return "Enough keepers are up, but no new address was answered for ten minutes."
  }

  "Too few keepers are up and in touch: {run.keepers_in_touch} of {run.keeper_count}, with {needed} needed."
}

fn describe_breach(breach: Breach) -> Text {
  match breach {
    :too_soon(site, time) => "{site_name(site)} got a request during its pause, at {seconds(time)}"
    :ignored_delay(site, time) =>
      "{site_name(site)} got a request during a retry delay, at {seconds(time)}"
    :lost_link(url) => "the acknowledged link {url.name()} was lost"
    :miscounted(url) => "{url.name()} isn't in the inventory as often as it should be"
  }
}
