// The rules that every node follows. A crawler is given ticks, messages and answers, with the time
// on its own clock, and adds what it wants done to `out`. It knows nothing of the simulation.
//
// The claims' vocabulary is in src/crawler_terms.stet.
part crawler_terms

import ./fact { Fact }
import ./gate { Term }
import ./keeper { Replica, Reply, SiteCopy }
import ./mandate
import ./messages { Effect, Message, adds_only_chatter }
import ./peers { Heartbeat, Peers }
import ./roster { Roster }
import ./sites { Answer, Count, Millis }
import ./tenure { Cause, Tenure }

const heartbeat_interval: Millis = 250

// What every crawler is told in advance. Crawlers 0 to `keeper_count` - 1 are the first keepers.
pub data Setup {
  pauses: List<Millis>,
  keeper_count: Count,
  timeout: Millis,  // How long a crawler waits for an answer.
}

// What survives a crash.
pub type Disk {
  pub readonly replicas: List<Replica>,  // One for each site, once it has been in a roster.
  pub readonly roster: Roster,           // The latest that it has heard of.
  // Whose copies it has, by place. A first keeper lacks none.
  pub readonly copied_from: List<Bool>,
  pub readonly term_number: Int = 0,  // The highest that this crawler has used or lost to.
  pub readonly retry_at: Map<Int, Millis> = Map(),  // What sites have told it, in any term.
}

pub fn Disk.new(id: Int, setup: Setup) -> Disk {
  is_keeper = id < setup.keeper_count
  Disk {
    replicas: List.filled(if is_keeper { setup.pauses.size } else { 0 }, Replica.new()),
    copied_from: List.filled(setup.keeper_count, is_keeper),
    roster: Roster.first(setup.keeper_count),
  }
}

// Whether it may answer as a keeper. A newcomer's replacement is done as soon as this holds.
pub fn Disk.has_copies(self) -> Bool { mandate.is_majority(@copied_from) }

// An earlier epoch is over. A later one has to wait for its roster, or this keeper could shut out
// every owner, with nobody left to tell them who the keepers are.
fn Disk.answers_in(self, epoch: Int) -> Bool { epoch == @roster.epoch and @has_copies() }

// No term may ever be used twice, even after a restart. So each is made here, and noted on disk.
fn Disk.new_term(edit self, id: Int) -> Term {
  claim old @term_number < result.number <= @term_number

  @term_number += 1
  Term { epoch: @roster.epoch, number: @term_number, crawler: id }
}

fn Disk.copies_for_newcomer(self, now: Millis) -> List<SiteCopy> {
  claim @is_all_in(result, now)

  @replicas.map(replica => replica.copy_for_newcomer(now))
}

fn Disk.inherit(edit self, copies: [SiteCopy], now: Millis) {
  claim identical(self, Disk { ..old self, replicas: @replicas })
  claim @follows(old self) and @has_all_of(copies, now)

  for site, site_copy in copies { @replicas[site].inherit(site_copy, now) }
}

fn Disk.delays_left(self, now: Millis) -> Map<Int, Millis> {
  var delays = Map<Int, Millis>()
  for site, end in @retry_at {
    if now < end { delays[site] = end - now }
  }

  delays
}

pub type Crawler {
  pub readonly id: Int,
  pub readonly setup: Setup,
  pub readonly disk: Disk,
  peers: Peers,
  pub readonly tenures: Map<Int, Tenure> = Map(),  // These are by site.
  started_at: Millis,
  next_heartbeat: Millis,
}
  claim every site, tenure in @tenures { is_own(tenure, site, @id, @setup, @disk.term_number) }
  claim @disk.roster.keepers.size == @setup.keeper_count

pub fn Crawler.start(id: Int, setup: Setup, take disk: Disk, now: Millis) -> Crawler {
  require disk.roster.keepers.size == setup.keeper_count
  claim result.id == id and identical(result.setup, setup) and identical(result.disk, disk)
  claim result.tenures.is_empty()

  peers = Peers.new(id, disk.roster, setup.pauses.size)
  Crawler { id, setup, disk, peers, started_at: now, next_heartbeat: now }
}

pub fn Crawler.tick(edit self, now: Millis, edit out: List<Effect>) {
  claim @follows(old self, :tick, now) and @accounts_for(old self, :tick, old out, out, now)

  // A retry delay is part of the owner's wait, which each round saves, whichever term heard it.
  claim every site, tenure in @tenures { @shares_delays(site, tenure) }

  // An owner saves that wait without waiting for other work, and before it lets the site go.
  claim every site, was in old @tenures {
    if @tenures.get(site) is some(tenure) {
      tenure.saves_wait_promptly(was)
    } else {
      not was.mandate.is_elected() or @has_saved_delays(site, was)
    }
  }

  if now >= @next_heartbeat { @beat(now, edit out) }
  @tick_tenures(now, edit out)
  @let_go_of_sites()
}

// The next heartbeat tells the rightful owner that a site has been let go.
fn Crawler.let_go_of_sites(edit self) {
  // Only settled owners go, and nothing else changes.
  claim identical(self, Crawler { ..old self, tenures: @tenures })
  claim every site, tenure in @tenures {
    (old @tenures).get(site) is some(was) and identical(tenure, was)
  }

  claim every site, was in old @tenures { @tenures.has(site) or was.is_settled() }

  @tenures.retain((site, tenure) => @peers.owners[site] == @id or not tenure.is_settled())
}

fn Crawler.beat(edit self, now: Millis, edit out: List<Effect>) {
  claim @only_adds_tenures(old self) and adds_only_chatter(old out, out)

  // The owners that it had are just as they were, and those that it adds aren't elected yet.
  claim every site, was in old @tenures {
    @tenures.get(site) is some(tenure) and identical(tenure, was)
  }

  claim every site, tenure in @tenures {
    (old @tenures).has(site) or not tenure.mandate.is_elected()
  }

  @next_heartbeat = now + heartbeat_interval
  @peers.drop_silent(now)

  // Until it has listened for a while, a crawler would think that every site was its own.
  if now - @started_at >= peers.silence_limit { @ask_for_free_sites(now, edit out) }
  @send_heartbeats(now, edit out)
  @pass_links(edit out)
  if @is_newcomer() { @ask_for_copies(edit out) }
}

fn Crawler.tick_tenures(edit self, now: Millis, edit out: List<Effect>) {
  claim identical(self, Crawler { ..old self, tenures: @tenures })
  claim every site, tenure in @tenures {
    (old @tenures).get(site) is some(was) and tenure.follows(was, :other)
  }

  claim every site, tenure in @tenures { @shares_delays(site, tenure) }
  claim every site, was in old @tenures {
    @tenures.get(site) is some(tenure) and tenure.saves_wait_promptly(was)
  }

  claim @accounts_for(old self, :tick, old out, out, now)
  claim every at in (old out).size..out.size { @is_busy_with(out[at]) }

  for site, edit tenure in @tenures {
    invariant identical(self, Crawler { ..old self, tenures: @tenures })
    invariant every other, owner in @tenures {
      (old @tenures).get(other) is some(was)
        and if _rest.has(other) { identical(owner, was) } else { owner.follows(was, :other) }
    }

    invariant every other, owner in @tenures { _rest.has(other) or @shares_delays(other, owner) }
    invariant every other, was in old @tenures {
      @tenures.get(other) is some(owner) and (_rest.has(other) or owner.saves_wait_promptly(was))
    }

    invariant @accounts_for(old self, :tick, old out, out, now)
    invariant every at in (old out).size..out.size {
      @is_busy_with(out[at]) and if site_of(out[at]) is some(other) { not _rest.has(other) }
    }

    if @disk.retry_at.get(site) is some(end) { tenure.adopt_delay(end) }
    if @peers.retry_at.get(site) is some(end) { tenure.adopt_delay(end) }
    tenure.tick(@peers.owners[site] != @id, now, edit out)
  }
}

fn Crawler.ask_for_free_sites(edit self, now: Millis, edit out: List<Effect>) {
  claim @only_adds_tenures(old self) and adds_only_chatter(old out, out)

  for site, owner in @peers.owners {
    if owner != @id or @tenures.has(site) or @peers.is_held_by_another(site) { continue }
    term = @disk.new_term(@id)
    pause = @setup.pauses[site]
    @tenures[site] =
      Tenure.begin(site, term, pause, @setup.timeout, @disk.roster.keepers, now, edit out)
  }
}

// An owner that has been replaced can't save a retry delay, so heartbeats carry them too. They
// don't repeat other crawlers' delays, which would grow with each trip and never end.
fn Crawler.send_heartbeats(self, now: Millis, edit out: List<Effect>) {
  claim adds_only_chatter(old out, out)

  heartbeat = Heartbeat {
    known: @peers.known.keys(),
    held: @tenures.keys(),
    delays: @disk.delays_left(now),
    epoch: @disk.roster.epoch,
  }

  for peer in @peers.known {
    if peer != @id { out.push(:send(peer, :heartbeat(heartbeat))) }
  }
}

fn Crawler.pass_links(self, edit out: List<Effect>) {
  claim adds_only_chatter(old out, out)

  for _, tenure in @tenures {
    for batch in tenure.links_to_pass() {
      out.push(:send(@peers.owners[batch.to_site], :links(batch)))
    }
  }
}

// Whether it has been given a place, and isn't a keeper yet.
fn Crawler.is_newcomer(self) -> Bool { not @disk.has_copies() and @disk.roster.keepers.has(@id) }

fn Crawler.ask_for_copies(self, edit out: List<Effect>) {
  claim adds_only_chatter(old out, out)

  for place, keeper in @disk.roster.predecessors {
    if not @disk.copied_from[place] { out.push(:send(keeper, :ask_for_copies(@disk.roster.epoch))) }
  }
}

// A keeper gives its copies only once it has left the earlier epochs, so they have all that it will
// ever save in those. And whatever most keepers save, one of any other majority has.
fn Crawler.on_copies(edit self, keeper: Int, epoch: Int, copies: [SiteCopy], now: Millis) {
  claim @follows(old self, :message(keeper, :copies(epoch, copies)), now)

  if not @is_newcomer() or epoch != @disk.roster.epoch { return }
  place = @disk.roster.predecessors.find(keeper) else return
  @disk.inherit(copies, now)
  @disk.copied_from[place] = true
}

// Takes up a roster, from a peer or from outside, unless it already has that one or a later one.
// This is all that a newcomer has to be told.
pub fn Crawler.on_roster(edit self, roster: Roster, now: Millis) {
  require roster.keepers.size == @setup.keeper_count
  claim every sender: Int { @follows(old self, :message(sender, :roster(roster)), now) }

  if roster.epoch <= @disk.roster.epoch { return }
  @disk.roster = roster
  @peers.meet(roster)
  if @is_newcomer() { @disk.replicas.grow_to(@setup.pauses.size, Replica.new()) }

  spec told = self
  for site in @tenures.keys() {
    invariant @only_renews(told)

    @renew_if_outdated(site, now)
  }
}

// A term ends with its epoch. An owner that has a request under way first waits for the answer.
fn Crawler.renew_if_outdated(edit self, site: Int, now: Millis) {
  claim @only_renews(old self)

  edit tenure = @tenures.get(site) else return
  if tenure.term.epoch == @disk.roster.epoch or tenure.mandate.is_requesting { return }
  tenure.renew(@disk.new_term(@id), @disk.roster.keepers, now)
}

// A message for a site that this crawler doesn't own is dropped, and its sender tries again.
pub fn Crawler.receive(
  edit self,
  sender: Int,
  message: Message,
  now: Millis,
  edit out: List<Effect>,
) {
  claim @follows(old self, :message(sender, message), now)
  claim @accounts_for(old self, :message(sender, message), old out, out, now)

  match message {
    :heartbeat(heartbeat) => {
      @peers.hear(sender, heartbeat, now)
      if heartbeat.epoch < @disk.roster.epoch { out.push(:send(sender, :roster(@disk.roster))) }
    }
    :roster(roster) => @on_roster(roster, now)
    :ask_for_copies(epoch) => {
      if @disk.answers_in(epoch) {
        out.push(:send(sender, :copies(epoch, @disk.copies_for_newcomer(now))))
      }
    }
    :copies(epoch, copies) => @on_copies(sender, epoch, copies, now)
    :ask(site, term, ask) => {
      if not @disk.answers_in(term.epoch) { return }
      reply = @disk.replicas[site].answer(term, ask, now)
      out.push(:send(sender, :reply(site, term, reply)))
    }
    :reply(site, term, reply) => @on_reply(sender, site, term, reply, now, edit out)
    :links(batch) => {
      if @peers.owners[batch.to_site] != @id { return }
      if edit @tenures.get(batch.to_site) is some(tenure) { tenure.on_links(sender, batch) }
    }
    :acknowledged(_, batch) => {
      if edit @tenures.get(batch.from_site) is some(tenure) { tenure.on_acknowledged(batch) }
    }
  }
}

fn Crawler.on_reply(
  edit self,
  keeper: Int,
  site: Int,
  term: Term,
  reply: Reply,
  now: Millis,
  edit out: List<Effect>,
) {
  claim @follows(old self, :message(keeper, :reply(site, term, reply)), now)
  claim @accounts_for(old self, :message(keeper, :reply(site, term, reply)), old out, out, now)

  edit tenure = @tenures.get(site) else return
  if tenure.term != term or term.epoch != @disk.roster.epoch { return }
  place = @disk.roster.keepers.find(keeper) else return
  match reply {
    :promised(promise) => tenure.on_promise(place, promise, now, edit out)
    :saved(round) => tenure.on_saved(place, round, edit out)
    :refused(latest) => {
      // If the site should still be this crawler's, it asks again with a later term.
      @disk.term_number = max(@disk.term_number, latest.number)
      _ = @tenures.swap_remove(site)
    }
  }
}

pub fn Crawler.on_answer(edit self, site: Int, term: Term, answer: Answer, now: Millis) {
  claim @follows(old self, :answer(site, term, answer), now)

  if answer is :busy(retry_after) {
    @disk.retry_at[site] = max(now + retry_after, @disk.retry_at.get(site) else now)
  }

  if edit @tenures.get(site) is some(tenure) and tenure.term == term {
    tenure.on_answer(answer, now)
    @renew_if_outdated(site, now)
  }
}
