// The limits on a run. A command line that's over one is refused before anything is simulated.
// The help and README.md list them too.
import cli
import ./plan
import ./sites { Count }

// These four keep a command line from filling the memory.
pub const most_sites = 10_000
pub const most_crawlers = 100
pub const most_incidents = 1000

// Each first keeper has a copy of every page's entry. So does each newcomer, whose disk stays even
// if it's replaced in turn. This is the most for either group.
pub const most_copies = 1_000_000

// Idle time is simulated too, so a run with a much later incident would seem to hang.
pub const latest_hours = 24

// A short timeout wastes answers, and a long one wastes time. std/cli refuses one that's outside
// this range, and `behind` then names the limit.
const shortest_timeout = 50ms
const longest_timeout = 10s

pub type Timeout = Duration where shortest_timeout <= it <= longest_timeout

pub type Limit =
  | sites
  | crawlers
  | incidents
  | first_keepers_copies
  | newcomers_copies
  | incident_time(incident: Text)
  | timeout

pub data Exceeded { limits: List<Limit> }

pub fn Limit.message(self) -> LogLine {
  match self {
    :sites => "--sites can be at most {most_sites}"
    :crawlers => "--crawlers plus any given joins can be at most {most_crawlers}"
    :incidents => "--incidents can be at most {most_incidents}"
    :first_keepers_copies => "--sites times --pages times --crawlers can be at most {most_copies}"
    :newcomers_copies =>
      "--sites times --pages times the given replacements can be at most {most_copies}"
    :incident_time(incident) => "the time of {incident} can be at most {latest_hours}h"
    :timeout => "--timeout must be from {shortest_timeout} to {longest_timeout}"
  }
}

// How large a run a command line asks for. Each default is the least that it can be.
pub data Demand {
  sites: Count = 1,
  pages: Count = 1,
  crawlers: Count = 1,
  invented_incidents: Size = 0,
  added_crawlers: Size = 0,  // This and the replacements count only the incidents that are given.
  replacements: Size = 0,
}

// The subtraction and the divisions keep huge numbers from overflowing.
fn Demand.exceeded(self) -> List<Limit> {
  var limits = List<Limit>()
  if @sites > most_sites { limits.push(:sites) }
  if @crawlers > most_crawlers - @added_crawlers { limits.push(:crawlers) }
  if @invented_incidents > most_incidents { limits.push(:incidents) }

  most_keepers = most_copies / @sites / @pages
  if @crawlers > most_keepers { limits.push(:first_keepers_copies) }
  if @replacements > most_keepers { limits.push(:newcomers_copies) }
  limits
}

pub fn check_size(demand: Demand) {
  limits = demand.exceeded()
  if not limits.is_empty() { fail Exceeded { limits } }
}

pub fn check_time(incident: Str, time: Duration) {
  if time > 1h * latest_hours { fail Exceeded { limits: [:incident_time(incident)] } }
}

// The limits that explain why std/cli refused an option, if any do. It refuses a number that's too
// large to hold, and then gives none of the other options, so they're taken to be at their least.
pub fn behind(e: cli.Error) -> List<Limit> {
  option = "{e.name}"
  if option == "--timeout" { return [:timeout] }

  number = refused_number(e) else return []
  least = Demand { replacements: Env.args().count(argument => plan.is_replacement(argument)) }
  demand = match option {
    "--sites" => Demand { ..least, sites: number }
    "--pages" => Demand { ..least, pages: number }
    "--crawlers" => Demand { ..least, crawlers: number }
    "--incidents" => Demand { ..least, invented_incidents: number }
    else => return []
  }

  demand.exceeded()
}

// The option's value, if it's a positive number. One that's too large to hold comes out smaller,
// but still over every limit.
fn refused_number(e: cli.Error) -> Count? {
  (:invalid | :bad_number, some(position)) = (e.reason, e.position) else return none
  digits = Env.args()[position].trim_prefix("{e.name}=").trim_prefix("+")
  Count.of(try digits.parse_size_clamped())
}
