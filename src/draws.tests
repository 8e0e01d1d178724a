// The crawls that the simulation's tests run, most of them drawn from a seed.
import random { Rng }
import ./helpers { plan_of }
import ./network { Faults, Percent }
import ./plan { Action, Incident, Plan }
import ./simulation { Run, Scenario }

// A percentage for a test to generate.
pub type Rate = Int where 0 <= it <= 30

// Six sites and three keepers, on a network that has no faults but these incidents.
pub fn run_with(incidents: Str, seed: Int, busy: Percent = 0) -> Run {
  simulation.run(Scenario {
    seed,
    site_count: 6,
    page_count: 20,
    plan: plan_of(3, incidents),
    busy,
  })
}

// A crawl of four sites that are sometimes busy, on a network with some of every fault.
pub fn draw_trouble(seed: Int, plan: Plan, edit rng: Rng, loss_below: Percent = 40) -> Scenario {
  faults = Faults { loss: rng.below(loss_below), repeats: rng.below(30), late: rng.below(40) }
  Scenario { seed, site_count: 4, page_count: 15, plan, faults, busy: rng.below(30) }
}

// Incidents such as the command invents, with the repairs that a crawl needs to finish.
pub fn draw_invented(edit rng: Rng) -> Plan {
  Plan.invent(rng.between(1, 5), rng.between(2, 20), edit rng)
}

// Crashes at least half of 1 to 5 keepers in mid-crawl, and cuts some off, so their disks differ.
pub fn draw_ruin(edit rng: Rng) -> Plan {
  keeper_count = rng.between(1, 5)
  var incidents: List<Incident> = [Incident { time: 2000, action: :join }]
  for keeper in 0..keeper_count {
    time = rng.between(3000, 12_000)
    if rng.chance(0.3) {
      incidents.push(Incident { time: time - 900, action: :split([keeper]) })
    }

    if 2 * keeper < keeper_count or rng.chance(0.5) {
      incidents.push(Incident { time, action: :crash(keeper) })
    }
  }

  Plan.of(keeper_count, incidents)
}

// Replacements among other incidents, many so close together that they interrupt one. Nothing is
// repaired afterwards.
pub fn draw_turnover(edit rng: Rng) -> Plan {
  keeper_count = rng.between(1, 5)
  var plan = Plan.calm(keeper_count), now = rng.below(4000)
  for _ in 0..rng.between(2, 40) {
    crawler_count = keeper_count + plan.incidents.count(incident => incident.action.adds_crawler())
    crawlers = List.filled_by(crawler_count, id => id)
    id = if rng.chance(0.3) { crawler_count - 1 } else { rng.below(crawler_count) }
    action: Action = match rng.below(16) {
      0 => :join
      1..=4 => :replace(id)
      5..=6 => :crash(id)
      7..=11 => :restart(id)
      12..=13 => :split(rng.sample(crawlers, rng.between(1, crawler_count)))
      else => :heal
    }

    time = now + rng.below(if rng.chance(0.6) { 700 } else { 7000 })
    plan = Plan.of(keeper_count, plan.incidents + [Incident { time, action }]) catch _ { continue }
    now = time
  }

  plan
}

// A small crawl on a bad network, in which one keeper after another is cut off or crashes, so that
// its timelines are hard to follow. One in five then loses its keepers, and gets stuck.
pub fn draw_turmoil(seed: Int) -> Scenario {
  var rng = random.new(seed), incidents = List<Incident>(), time = 0
  for _ in 0..10 {
    (keeper, is_crash) = (rng.below(3), rng.chance(0.5))
    time += rng.between(2000, 5000)
    incidents.push(Incident {
      time,
      action: if is_crash { :crash(keeper) } else { :split([keeper]) },
    })

    time += rng.below(5000)
    incidents.push(Incident { time, action: if is_crash { :restart(keeper) } else { :heal } })
  }

  if seed % 5 == 0 {
    for keeper in 0..2 { incidents.push(Incident { time, action: :crash(keeper) }) }
  }

  Scenario {
    seed,
    site_count: 3,
    page_count: 6,
    plan: Plan.of(3, incidents),
    faults: Faults { loss: rng.below(20), late: rng.below(70) },
    busy: rng.below(60),
    timeout: [250, 500, 2000][seed % 3],
  }
}
