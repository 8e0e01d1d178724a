// The command: reads a scenario from the command line, simulates it and prints the report.
import cli
import io
import random
import system
import ./limits { Demand, Exceeded, Limit, Timeout }
import ./network { Faults, Percent }
import ./plan { Impossible, Incident, Plan }
import ./report
import ./simulation { Run, Scenario }
import ./sites { Count }

const default_incident_count = 4
const status_interval = 10s

// Simulates crawlers that hand websites over to each other without flooding them.
//
// An INCIDENT is join@TIME, replace:N@TIME, crash:N@TIME, restart:N@TIME, split:N,N@TIME or
// heal@TIME, where N is a crawler's number and TIME is like 8s. If you give none, some are
// invented, but never a replacement.
//
// The crawlers that start the crawl are its keepers, and it stands still unless most are up and in
// touch. With replace:N, a newcomer joins, copies from most of them, and becomes a keeper in place
// of cN. Replacements go one at a time. This crawl outlives two of its three first keepers:
//   crawl crash:1@5s replace:1@8s crash:2@15s replace:2@18s
//
// An answer counts only if it's back less than --timeout after its request was sent. Otherwise the
// crawler gives up, and asks again later. A short timeout wastes answers, and a long one makes a
// site wait longer after a lost request, or when it changes owner.
//
// An accepted run can take hours or days. Many crawlers, long outages and bad networks make it
// slow. While it's simulating, it says how far it is on standard error, about every ten seconds.
//
// These are the limits:
//   --sites: 10000
//   --crawlers, plus any joins and replacements that are given: 100
//   --incidents: 1000
//   --sites times --pages times --crawlers: 1000000
//   --sites times --pages times the given replacements: 1000000
//   a given incident's time: 24h
//   --timeout: from 50ms to 10s
data Options {
  given: List<Text>,
  seed: Int = 1,         // decides the sites, the faults and the invented incidents
  sites: Count = 6,      // how many sites there are
  pages: Count = 12,     // how many pages each site has
  crawlers: Count = 3,   // how many crawlers start the crawl, and keep its copies
  incidents: Size?,      // how many incidents to invent (default: 4)
  loss: Percent = 5,     // percent of messages, requests and answers that are lost
  late: Percent = 5,     // percent of them that are held up
  repeats: Percent = 5,  // percent of messages that arrive twice
  busy: Percent = 5,     // percent of requests that get a retry delay
  // how long a crawler waits for an answer
  timeout: Timeout = Duration.from_ms(simulation.default_timeout),
  brief: Bool,  // leave out the inventory and the timelines
} where given.is_empty() or incidents is none, "give either incidents or --incidents, and not both"

Options is cli.Cli { given as "INCIDENT", timeout as "--timeout TIME" }

fn refuse(exceeded: [Limit]) -> u8 {
  for limit in exceeded { Log.line("crawl: {limit.message()}") }
  2
}

type Unreadable { text: Text }

// This checks src/limits.stet, so it has its own numbers and its own arithmetic.
spec fn is_within_limits(site_count: Int, page_count: Int, chosen: Plan) -> Bool {
  site_count <= 10_000
    and chosen.keeper_count <= 100
    and site_count * page_count * chosen.keeper_count <= 1_000_000
    and site_count * page_count * chosen.replacement_count() <= 1_000_000
}

fn choose_plan(options: Options) -> Plan {
  claim if succeeds { is_within_limits(options.sites, options.pages, result) }

  var incidents = List<Incident>()
  for text in options.given {
    (time, action) = plan.parse(text) else fail Unreadable { text }
    limits.check_time(text, time)
    incidents.push(Incident { time: time.ms(), action })
  }

  // This has to come first, since even a plan takes memory for each crawler and incident.
  limits.check_size(Demand {
    sites: options.sites,
    pages: options.pages,
    crawlers: options.crawlers,
    invented_incidents: options.incidents else 0,
    added_crawlers: incidents.count(incident => incident.action.adds_crawler()),
    replacements: incidents.count(incident => incident.action is :replace(_)),
  })

  if incidents.is_empty() {
    var rng = random.new(options.seed)
    return Plan.invent(options.crawlers, options.incidents else default_incident_count, edit rng)
  }

  Plan.of(options.crawlers, incidents)
}

fn explain(impossible: Impossible) -> Text {
  problem = match impossible.mistake {
    :no_such_crawler => "names a crawler that hasn't joined"
    :not_keeper => "replaces a crawler that isn't a keeper"
    :already_down => "crashes a crawler that's already down"
    :not_down => "restarts a crawler that isn't down"
    :not_split => "heals a network that isn't split"
  }

  "the incident at {report.seconds(impossible.incident.time)} {problem}"
}

// Simulates the scenario, and says how far it is every so often, by the real clock.
fn run_aloud(scenario: Scenario) -> Run {
  page_count = scenario.site_count * scenario.page_count
  var due = Clock.monotonic() + status_interval
  simulation.run(scenario, status => {
    now = Clock.monotonic()
    if now < due { return }
    due = now + status_interval
    time = report.seconds(status.time)
    Log.line(
      "crawl: still running at {time}, with {status.pages_answered} of {page_count} pages answered"
    )
  })
}

fn exit_code(run: Run) -> u8 {
  if not run.audit.breaches.is_empty() { 3 } else if run.is_finished { 0 } else { 1 }
}

// Whatever the command line says, nothing larger than this is simulated.
claim before simulation.run(scenario, _) {
  is_within_limits(scenario.site_count, scenario.page_count, scenario.plan)
}

fn main() -> u8 {
  options = cli.read<Options>("crawl") catch e {
    exceeded = limits.behind(e)
    return if exceeded.is_empty() { cli.report(e) } else { refuse(exceeded) }
  }

  chosen = choose_plan(options) catch e {
    return match e {
      Unreadable(bad) =>
        io.report(2, "crawl: {bad.text} isn't an incident, such as join@8s or crash:2@15s")
      Exceeded(exceeded) => refuse(exceeded.limits)
      Impossible(impossible) => io.report(2, "crawl: {system.unquoted_line(explain(impossible))}")
    }
  }

  run = run_aloud(Scenario {
    seed: options.seed,
    site_count: options.sites,
    page_count: options.pages,
    plan: chosen,
    faults: Faults { loss: options.loss, repeats: options.repeats, late: options.late },
    busy: options.busy,
    // Answers come at whole milliseconds, so rounding up lets just the same ones count.
    timeout: options.timeout.micros().ceil_div(1000),
  })

  for line in report.write(run, options.brief).lines() { Console.print(line) }
  exit_code(run)
}
