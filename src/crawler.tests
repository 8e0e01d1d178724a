import ./book { Book }
import ./helpers { book_with, url }
import ./keeper { Promise, Save }
import ./messages { Batch }

// One keeper, and one site with a pause of a second.
const setup = Setup { pauses: [1000], keeper_count: 1, timeout: 500 }

// Crawler 7 has taken the place of crawler 0.
const second_roster = Roster.first(1).replacing(0, 7)

fn term(number: Int) -> Term { Term { number, crawler: 0 } }

fn started() -> Crawler { Crawler.start(0, setup, Disk.new(0, setup), 0) }

// A peer's heartbeat, with any retry delay that the site gave it.
fn heartbeat(held: [Int] = [], delay: Millis? = none, epoch: Int = 0) -> Message {
  var delays = Map<Int, Millis>()
  if delay is some(length) { delays[0] = length }
  :heartbeat(Heartbeat { known: [], held, delays, epoch })
}

// Returns all that the crawler does about a message.
fn Crawler.respond(
  edit self,
  sender: Int,
  message: Message,
  now: Millis,
) -> ignorable List<Effect> {
  var out = List<Effect>()
  @receive(sender, message, now, edit out)
  out
}

// Runs crawler 0 by itself from `from` to `to`, and returns each request's time and term.
fn Crawler.run_alone(edit self, from: Millis, to: Millis) -> List<(Millis, Term)> {
  var requests = List<(Millis, Term)>()
  for now in from..to by 10 {
    var out = List<Effect>()
    @tick(now, edit out)
    while not out.is_empty() {
      match out.remove(0) {
        :send(0, message) => @receive(0, message, now, edit out)
        :fetch(_, term) => requests.push((now, term))
        else => {}
      }
    }
  }

  requests
}

// Returns a crawler that's waiting for the answer to its first request, sent at time 1520.
fn requesting(timeout: Millis = setup.timeout) -> Crawler {
  var crawler = Crawler.start(0, Setup { ..setup, timeout }, Disk.new(0, setup), 0)
  expect crawler.run_alone(0, 1530) == [(1520, term(1))]
  crawler
}

// Returns a peer that the site would go to, or else wouldn't, if it and crawler 0 were both up.
fn find_rival(is_preferred: Bool) -> Int {
  for peer in 1..20 {
    var crawler = started()
    crawler.respond(peer, heartbeat(), 0)
    if (crawler.peers.owners == [peer]) == is_preferred { return peer }
  }

  panic("crawler 0 is neither the site's first choice nor its last")
}

// Pauses and terms

test "after a timeout, the pause runs from when the request can no longer be on its way" {
  (timeout, next) = each((50, 3020), (490, 3020), (500, 3020), (510, 3030), (10_000, 12_520))
  var crawler = requesting(timeout)
  expect crawler.run_alone(1530, 1520 + timeout) == []
  crawler.on_answer(0, term(1), :timed_out, 1520 + timeout)
  expect crawler.run_alone(1520 + timeout, 20_000) == [(next, term(1))]
}

test "after an answer, the pause runs from that answer, whatever the timeout" {
  var crawler = requesting(each(50, 500, 10_000))
  crawler.on_answer(0, term(1), :content(:page([url(1)])), 1530)
  expect crawler.run_alone(1530, 5000) == [(2530, term(1))]
}

// The turn was reserved at 1510, for 600 ms.
test "the next owner waits until a request has both arrived and timed out, and then the pause" {
  (timeout, next) = each((50, 3610), (500, 3610), (510, 3620), (10_000, 13_110))
  var crawler = requesting(timeout)
  crawler = Crawler.start(0, crawler.setup, crawler.disk, 1530)
  expect crawler.run_alone(1530, 20_000) == [(next, term(2))]
}

test "a restarted crawler uses a new term, and ignores an answer from the old one" {
  var crawler = Crawler.start(0, setup, requesting().disk, 1530)
  expect crawler.run_alone(1530, 5000) == [(3610, term(2))]
  crawler.on_answer(0, term(1), :content(:missing), 5000)
  expect crawler.run_alone(5000, 9000) == []
  expect not crawler.tenures[0].is_settled()
}

test "an idle owner finds a link that was given to another owner behind its back" {
  var crawler = requesting()
  crawler.on_answer(0, term(1), :content(:page([])), 1530)
  expect crawler.run_alone(1530, 5000) == []

  changes = book_with(url(1))
  usurper = Term { number: 5, crawler: 1 }
  crawler.respond(1, :ask(0, usurper, :save(Save { round: 1, changes, wait: 0 })), 5000)
  expect crawler.run_alone(5000, 8000).map(request => request.1) == [term(6)]
}

// Retry delays

test "a crawler that's replaced during a request still obeys the retry delay that it's given" {
  var crawler = requesting()
  crawler.respond(0, :reply(0, term(1), :refused(Term { number: 6, crawler: 1 })), 1530)
  crawler.on_answer(0, term(1), :busy(8000), 1530)
  expect crawler.run_alone(1530, 12_000) == [(9530, term(7))]
}

test "a crawler that was shut out since asking obeys a delay but keeps no visit, though it's the owner again" {
  is_busy = each(false, true)
  var crawler = requesting(10_000)
  crawler.respond(0, :reply(0, term(1), :refused(Term { number: 6, crawler: 1 })), 1530)
  expect crawler.run_alone(1530, 2000) == [] and crawler.tenures[0].mandate.is_elected()

  crawler.on_answer(0, term(1), if is_busy { :busy(20_000) } else { :content(:missing) }, 2000)
  expect crawler.run_alone(2000, 23_000) == [(if is_busy { 22_000 } else { 13_110 }, term(7))]
  expect not crawler.disk.replicas[0].book.is_done(sites.home(0))
}

test "a crawler that restarts before it has saved a retry delay saves it in its next term" {
  var crawler = requesting()
  crawler.on_answer(0, term(1), :busy(8000), 1530)
  crawler = Crawler.start(0, setup, crawler.disk, 1530)
  expect crawler.run_alone(1530, 4000) == []
  expect crawler.disk.replicas[0].gate.quiet_until == 9530
}

test "a peer's retry delay is obeyed and saved, though the peer then falls silent" {
  var crawler = started()
  for delay in [8000, 200] { crawler.respond(1, heartbeat(delay: delay), 100) }
  expect crawler.run_alone(100, 2000) == [] and crawler.disk.replicas[0].gate.quiet_until == 8100
  expect crawler.run_alone(2000, 9000) == [(8100, term(1))]
}

test "an owner saves a delay that it adopts at its next tick, even if it's idle or leaving" {
  (now, delay) = (each(1530, 1600, 3000, 9000), each(300, 1000, 1001, 8000))
  (is_from_peer, is_leaving) = (each(false, true), each(false, true))
  var crawler = requesting()
  crawler.on_answer(0, term(1), each(:content(:page([])), :busy(1000)), 1530)
  _ = crawler.run_alone(1530, now)

  if not is_from_peer { crawler.on_answer(0, term(0), :busy(delay), now) }
  message = if is_from_peer { heartbeat(delay: delay) } else { heartbeat() }
  crawler.respond(find_rival(is_preferred: is_leaving), message, now)
  _ = crawler.run_alone(now, now + 10)
  expect crawler.disk.replicas[0].gate.quiet_until >= now + delay
}

test "a delay that an owner adopts as it times out is saved, though it may end within the pause" {
  (timeout, delay) = (each(50, 500, 10_000), each(300, 1000, 1450, 1451, 8000))
  var crawler = requesting(timeout)
  now = 1520 + timeout
  crawler.on_answer(0, term(1), :timed_out, now)
  crawler.respond(find_rival(is_preferred: true), heartbeat(delay: delay), now)
  _ = crawler.run_alone(now, now + 10)
  expect crawler.disk.replicas[0].gate.quiet_until >= now + delay
}

// Letting a site go

test "a crawler waits for a live peer to let go of a site" {
  var crawler = started()
  rival = find_rival(is_preferred: false)
  crawler.respond(rival, heartbeat(held: [0]), 1400)
  expect crawler.run_alone(1400, 2500) == []
  crawler.respond(rival, heartbeat(), 2500)
  expect crawler.run_alone(2500, 2800).size == 1
}

test "a crawler lets go only once its request is answered and the retry delay is saved" {
  var crawler = requesting()
  crawler.respond(find_rival(is_preferred: true), heartbeat(), 1530)
  expect crawler.run_alone(1530, 1900) == [] and crawler.tenures.has(0)
  crawler.on_answer(0, term(1), :busy(8000), 1900)
  expect crawler.run_alone(1900, 2000) == [] and not crawler.tenures.has(0)
  expect crawler.disk.replicas[0].gate.quiet_until == 9900
}

test "a crawler that should let go sends no more requests, even in a turn that it has reserved" {
  var crawler = started()
  expect crawler.run_alone(0, 1520) == [] and crawler.tenures[0].mandate.reserved_until > 3000
  crawler.respond(find_rival(is_preferred: true), heartbeat(), 1520)
  expect crawler.run_alone(1520, 1600) == [] and crawler.tenures.is_empty()
}

test "a crawler that should let go takes no more links, which could keep it busy for good" {
  is_leaving = each(false, true)
  var crawler = requesting()
  rival = find_rival(is_preferred: is_leaving)
  link = url(1)
  crawler.respond(rival, heartbeat(), 1530)
  crawler.respond(rival, :links(Batch { from_site: 1, to_site: 0, urls: [link] }), 1530)
  _ = crawler.run_alone(1530, 1600)
  expect crawler.disk.replicas[0].book.has(link) != is_leaving
}

// Replacing a keeper

test "a crawler keeps the latest roster through a restart, and gives it to a peer that's behind" {
  var crawler = started()
  for roster in [second_roster, Roster.first(1)] { crawler.respond(7, :roster(roster), 0) }
  if each(false, true) { crawler = Crawler.start(0, setup, crawler.disk, 0) }
  expect crawler.peers.known.has(7)
  expect crawler.respond(3, heartbeat(), 0) == [:send(3, :roster(second_roster))]
  expect crawler.respond(3, heartbeat(epoch: 1), 0) == []
}

test "a keeper answers only the terms of its roster's epoch" {
  epoch = each(0..=2)
  var crawler = started()
  crawler.on_roster(second_roster, 0)
  before = crawler.disk
  replies = crawler.respond(3, :ask(0, Term { epoch, number: 1, crawler: 3 }, :take_over), 0)
  expect replies.size == Int(epoch == 1) and (crawler.disk == before) == (epoch != 1)
}

test "an owner asks the new keepers for its site, and keeps a visit that it hadn't saved" {
  is_answered_first = each(false, true)
  var crawler = requesting()
  if is_answered_first { crawler.on_answer(0, term(1), :content(:missing), 1530) }
  crawler.on_roster(second_roster, 1530)
  if not is_answered_first { crawler.on_answer(0, term(1), :content(:missing), 1530) }

  renewed = Term { epoch: 1, number: 2, crawler: 0 }
  var out = List<Effect>()
  crawler.tick(1700, edit out)
  expect out == [:send(7, :ask(0, renewed, :take_over))]

  // The old keeper's vote doesn't count.
  promise = Message.reply(0, renewed, :promised(Promise { book: Book.new(), wait: 0 }))
  expect crawler.respond(0, promise, 1700) == []
  expect crawler.respond(7, promise, 1700) is [:took_over(it)] and it.book.is_done(sites.home(0))
}

test "an owner that's leaving as the keepers change stays until the new ones save what it was told" {
  is_busy = each(false, true)
  var crawler = requesting(), keeper = Replica.new()
  rival = find_rival(is_preferred: true)
  crawler.respond(rival, heartbeat(), 1530)
  crawler.on_answer(0, term(1), if is_busy { :busy(8000) } else { :content(:missing) }, 1530)
  crawler.on_roster(second_roster, 1530)
  for now in 1530..2000 by 10 {
    var out = List<Effect>()
    crawler.tick(now, edit out)
    for effect in out {
      :send(7, :ask(site, asker, ask)) = effect else continue
      crawler.respond(7, :reply(site, asker, keeper.answer(asker, ask, now)), now)
    }
  }

  expect crawler.tenures.is_empty()
  expect if is_busy { keeper.gate.quiet_until == 9530 } else { keeper.book.is_done(sites.home(0)) }
}

test "a keeper gives its copies only once it has left the earlier epoch" {
  var crawler = requesting()
  expect crawler.respond(7, :ask_for_copies(1), 1600) == []
  crawler.on_roster(second_roster, 1600)
  expect crawler.respond(7, :ask_for_copies(1), 1600)
    == [:send(7, :copies(1, [SiteCopy { book: crawler.disk.replicas[0].book, wait: 2010 }]))]
}

// Whom a crawler that has just started asks for copies.
fn Crawler.asked_for_copies(edit self, now: Millis) -> List<Int> {
  var out = List<Effect>()
  @tick(now, edit out)
  out.filter_map(effect => if effect is :send(to, :ask_for_copies(1)) { to } else { none })
}

test "a newcomer votes only once it has most keepers' copies, and carries on after a restart" {
  four = Setup { pauses: [1000], keeper_count: 4, timeout: 500 }
  take_over = Message.ask(0, Term { epoch: 1, number: 1, crawler: 1 }, :take_over)
  var crawler = Crawler.start(7, four, Disk.new(7, four), 0)
  crawler.on_roster(Roster.first(4).replacing(0, 7), 0)
  expect crawler.asked_for_copies(0) == [0, 1, 2, 3]

  // Neither a repeat nor a stranger makes up the number, and half isn't enough.
  for sender in [0, 2, 2, 5] {
    copies: List<SiteCopy> = [SiteCopy { book: book_with(url(sender)), wait: 900 * sender }]
    crawler.respond(sender, :copies(1, copies), 100)
  }

  expect crawler.respond(1, take_over, 100) == []

  crawler = Crawler.start(7, four, crawler.disk, 200)
  expect crawler.asked_for_copies(200) == [1, 3]
  crawler.respond(3, :copies(1, [SiteCopy { book: book_with(url(3)), wait: 0 }]), 300)
  expect crawler.asked_for_copies(500) == []
  [:send(1, :reply(_, _, :promised(promise)))] =
    crawler.respond(1, take_over, 500) else panic("it's a keeper now")
  expect promise.book.waiting() == [url(0), url(2), url(3)] and promise.wait == 1400
}
