// What crawlers say to each other, and what they ask of the world around them.
import ./book { Book }
import ./gate { Term }
import ./keeper { Ask, Reply, SiteCopy }
import ./peers { Heartbeat }
import ./roster { Roster }
import ./sites { Millis, Url }

// Links that were found on one site, and lead to another.
pub data Batch { from_site: Int, to_site: Int, urls: List<Url> }
  where every url in urls { url.site == to_site }

pub type Message =
  | heartbeat(Heartbeat)
  | ask(site: Int, term: Term, Ask)
  | reply(site: Int, term: Term, Reply)
  | links(Batch)
  | acknowledged(Term, Batch)  // Most keepers have these links, so the sender can stop.
  | roster(Roster)  // This answers a heartbeat from an earlier epoch.
  | ask_for_copies(epoch: Int)  // The newcomer of this epoch asks the keepers of the one before.
  | copies(epoch: Int, List<SiteCopy>)  // There's one for each site.

// What a new owner starts from.
pub data Takeover { site: Int, term: Term, book: Book, wait: Millis }

pub type Effect =
  | send(to: Int, Message)
  | fetch(Url, Term)     // This gets exactly one answer, within the Setup's `timeout`.
  | took_over(Takeover)  // This is only for the record.

// Whether `after` is `before`, with more effects at its end.
pub spec fn extends(before: [Effect], after: [Effect]) -> Bool {
  before.size <= after.size and every at in 0..before.size { identical(after[at], before[at]) }
}

// No theorem in src/cluster.stet depends on who sends these, or on what they say.
pub spec fn Effect.is_chatter(self) -> Bool {
  self is :send(_, :heartbeat(_) | :links(_) | :ask(_, _, :take_over) | :ask_for_copies(_))
}

pub spec fn adds_only_chatter(before: [Effect], after: [Effect]) -> Bool {
  extends(before, after) and every at in before.size..after.size { after[at].is_chatter() }
}
