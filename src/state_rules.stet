// What every change to the mailbox has to keep true.
part of state

pub State is saved_state.Stored {
  // This runs after every change, and nothing is saved if a rule is broken.
  fn rules(before: State, after: State, edit tx: saved_state.Tx) {
    only_newest_is_added = after.messages.all_changes(before.messages, (id, was, now) => {
      if was is none and now is some(message) and message.topic is some(topic) {
        after.topics.get((message.sender, topic))?.id == id
      } else {
        true
      }
    })

    kept_newest = tx.keeps_rule("a new forecast is the newest on its topic", only_newest_is_added)
    proved require kept_newest

    older_is_gone = after.topics.all_changes(before.topics, (_, was, now) => {
      older = was else return true
      now is some(newer)
        and (newer.issued >= older.issued or is_too_far_ahead(older.issued, tx.now))
        and not after.messages.has(older.id)
    })

    tx.guard_rule("only a newer forecast supersedes one, which is then removed", older_is_gone)

    refused_stays_out = after.receipts.all_changes(before.receipts, (key, _, now) => {
      now is none or not (before.refusals.has(key) or after.refusals.has(key))
    })

    kept_out = tx.keeps_rule("a refused post is never stored", refused_stays_out)
    proved require kept_out

    session = after.session
    bill_only_grows = session.number > before.session.number
      or (session.number == before.session.number
        and session.round >= before.session.round
        and session.budget == before.session.budget
        and session.spent >= before.session.spent)

    kept_bill = tx.keeps_rule("only a new session renews the budget", bill_only_grows)
    proved require kept_bill

    // The cabin joins parts from different sessions, and confirms them by their id alone.
    ids_are_fixed = after.last_id >= before.last_id
      and after.messages.all_changes(before.messages, (id, was, now) => {
        edited = now else return true
        original = was else return before.last_id < id <= after.last_id
        edited == original or edited == Message { ..original, short: :confirmed }
      })

    tx.guard_rule("an id always stands for the same message", ids_are_fixed)

    if not tx.skips_proof {
      proved require if before.has_only_newest() { after.has_only_newest() and older_is_gone }
      proved require if before.has_only_given_ids() { after.has_only_given_ids() and ids_are_fixed }
    }
  }
}

// No forecast in the mailbox has been superseded, and the next id isn't any topic's newest.
spec fn State.has_only_newest(self) -> Bool {
  (every id: MessageId {
    if @messages.row(id) is some(message) and message.topic is some(topic) {
      @topics.row((message.sender, topic))?.id == id
    }
  })
    and every key: (Name, Name) {
      if @topics.row(key) is some(newest) { newest.id <= @last_id }
    }
}

pub proof fn new_state_has_only_newest() { claim State {}.has_only_newest() }

spec fn State.has_only_given_ids(self) -> Bool {
  every id: MessageId { @messages.row(id) is none or id <= @last_id }
}

pub proof fn new_state_has_only_given_ids() { claim State {}.has_only_given_ids() }
