// The account of the cabin's latest session. It's saved before anything is sent, so a restart
// can't hand out the same bytes again.
import server/store
import /share/calling { Poll }

pub type Session {
  pub readonly number: u32 = 0,
  pub readonly round: u16 = 0,
  pub readonly budget: u32 = 0,
  pub readonly spent: u32 = 0,
} where spent <= budget

pub Session is store.Row

// The account of a cabin that has never called.
pub fn Session.new() -> Session { Session {} }

// Moves on to a poll's round. Returns false for a copy of a poll, or one that has been overtaken,
// since the cabin would pay for an answer that it isn't waiting for. So it does for a poll with a
// smaller budget than its session's, which is from another call that chose the same number.
pub fn Session.advance(edit self, poll: Poll) -> Bool {
  if poll.session == 0 { return false }  // That number stands for a cabin that has never called.
  if poll.session > @number {
    self = Session { number: poll.session, round: poll.round, budget: poll.budget }
  } else if poll.session == @number and poll.round > @round and poll.budget >= @budget {
    @round = poll.round
  } else {
    return false
  }

  true
}

pub fn Session.room(self) -> u32 { @budget - @spent }

pub fn Session.spend(edit self, bytes: Size) {
  proved require bytes <= @room()

  @spent += u32(bytes)
}
