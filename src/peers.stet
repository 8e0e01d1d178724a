// One crawler's opinion of who is alive and who should own each site, and the retry delays that
// others have told it of.
//
// Opinions may be wrong and may differ. That can waste time, but only the keepers' votes make an
// owner, so no rule depends on them.
import random
import ./roster { Roster }
import ./sites { Millis }

// A crawler that's silent for this long is taken to have failed.
pub const silence_limit: Millis = 1500

pub data Heartbeat {
  // The crawlers that the sender has heard of, so that newcomers meet each other.
  known: List<Int>,
  held: List<Int>,                   // The sites that it owns or is asking for.
  delays: Map<Int, Millis> = Map(),  // What's left of each retry delay that a site gave it.
  epoch: Int = 0,                    // That of the latest roster that it knows.
}

data Contact { heard_at: Millis, held: List<Int> }

pub type Peers {
  own_id: Int,
  pub readonly known: Set<Int>,
  contacts: Map<Int, Contact> = Map(),              // The others that seem to be alive.
  pub readonly owners: List<Int>,                   // For each site, who should own it.
  pub readonly retry_at: Map<Int, Millis> = Map(),  // When the others' retry delays end, by site.
}

// At first a crawler knows only of the keepers.
pub fn Peers.new(own_id: Int, roster: Roster, site_count: Size) -> Peers {
  var known = Set.of(roster.keepers + roster.predecessors)
  known.add(own_id)
  Peers { own_id, known, owners: List.filled(site_count, own_id) }
}

pub fn Peers.meet(edit self, roster: Roster) { @known.extend(roster.keepers + roster.predecessors) }

pub fn Peers.hear(edit self, sender: Int, heartbeat: Heartbeat, now: Millis) {
  @known.extend(heartbeat.known)
  for site, delay in heartbeat.delays {
    @retry_at[site] = max(now + delay, @retry_at.get(site) else now)
  }

  is_new = not @contacts.has(sender)
  @contacts[sender] = Contact { heard_at: now, held: heartbeat.held }
  if is_new { @reassign() }
}

pub fn Peers.drop_silent(edit self, now: Millis) {
  size_before = @contacts.size
  @contacts.retain((_, contact) => now - contact.heard_at < silence_limit)
  if @contacts.size != size_before { @reassign() }
}

pub fn Peers.is_held_by_another(self, site: Int) -> Bool {
  @contacts.any((_, contact) => contact.held.has(site))
}

fn Peers.reassign(edit self) { @owners = assign(@owners.size, @contacts.keys() + [@own_id]) }

// Shares the sites out evenly. Each goes to its favorite among the crawlers that still have room,
// and a site's favorites never change, so that most sites stay put when a crawler comes or goes.
fn assign(site_count: Size, crawlers: [Int]) -> List<Int> {
  share = site_count / crawlers.size
  var spare = site_count % crawlers.size
  var loads = Map.of(crawlers, crawler => (crawler, 0))
  var owners = List<Int>()
  for site in 0..site_count {
    with_room = crawlers.filter(crawler => loads[crawler] < share + min(spare, 1))
    owner = with_room.max_by(crawler => (liking(site, crawler), crawler))
      else panic("the shares add up to the sites")
    loads.increment(owner)
    if loads[owner] > share { spare -= 1 }
    owners.push(owner)
  }

  owners
}

fn liking(site: Int, crawler: Int) -> u64 {
  var rng = random.stream(site, crawler)
  rng.next()
}
