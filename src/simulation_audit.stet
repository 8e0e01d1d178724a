// What the audit is told of the keepers' disks, which it can't see for itself.
part of simulation

fn World.audit_message(edit self, sender: Int, message: Message) {
  @audit.on_message(sender, message)
  :acknowledged(term, batch) = message else return
  for url in batch.urls {
    @audit.on_acknowledged(url, term, count_copies(url, @succession.roster, @machines))
  }
}

fn World.audit_replacement(edit self) {
  @audit.on_replaced(url => count_copies(url, @succession.roster, @machines))
}

fn count_copies(url: Url, roster: Roster, machines: [Machine]) -> Int {
  roster.keepers.count(id => machines[id].book(url.site).has(url))
}
