// Runs the mailbox against the cabin's collector through backups, restores and wipes. A letter is
// known here by what it says, and never by its id.
import /share/posting { Post }
import ./cabin/collector { Collector }
import ./state { State }

type RushSize = Int where 1 <= it <= 4
type BodySize = Int where 10 <= it <= 1_500
type Budget = u32 where 150 <= it <= 10_000
type Millis = Int where 0 <= it <= 2_000
type Mishap = none_at_all | restore | wipe

// A rush of letters, and a call that's cut after one burst. Bit i of `lost` loses that burst's
// reply i.
data Episode {
  takes_backup: Bool,
  count: RushSize,
  size: BodySize,
  budget: Budget,
  lost: u8,
  wait: Millis,
  mishap: Mishap,
}

type Episodes = List<Episode> where it.size <= 20

// The documents of a letter's two versions.
data Letter { full: List<u8>, short: List<u8> }

type World {
  state: State = State.new(),
  backup: State = State.new(),
  collector: Collector = Collector(),
  now: Moment = Moment.from_seconds(1_800_000_000),
  letters: List<Letter> = [],
  since_restore: List<Letter> = [],
  inbox: List<List<u8>> = [],
}

// The sender's name and each part of the letter differ from every other letter's.
fn World.leave(edit self, size: Int) {
  sender = "sender{@letters.size}"
  full = "{@letters.size} ".repeat(size).first_bytes(size)
  post = Post {
    sender,
    issued: @now,
    expires: @now + 24h,
    importance: 10,
    short: copy "news".bytes,
    full: copy full.bytes,
  }

  expect @state.receive_post(post, @now) is :stored(_)
  letter = Letter { full: concat([sender, "\n", full]), short: concat([sender, "\nnews"]) }
  @letters.push(letter)
  @since_restore.push(letter)
}

fn World.round(edit self, budget: u32, lost: u8) {
  for i, reply in @state.receive_poll(@collector.next_poll(budget), :ipv4, @now) {
    if ((lost >> i) & 1) == 1 { continue }
    document = @collector.receive(reply) else continue
    expect @letters.any(letter => {
      document.bytes == if document.item.version is :full { letter.full } else { letter.short }
    })

    @inbox.push(document.bytes)
    @collector.confirm(document.item)
  }
}

// No server starts again within the millisecond.
fn World.restart_with(edit self, take state: State) {
  @state = state
  @since_restore.clear()
  @now += 1ms
}

test "whatever is restored or wiped, each new letter arrives, and none is mixed with another" (
  episodes: Episodes,
) {
  var world = World {}
  for episode in episodes {
    if episode.takes_backup { world.backup = copy world.state }
    for _ in 0..episode.count { world.leave(episode.size) }
    world.collector.begin_session(world.now)
    world.round(episode.budget, episode.lost)
    world.now += 1ms * episode.wait
    match episode.mishap {
      :none_at_all => {}
      :restore => world.restart_with(copy world.backup)
      :wipe => world.restart_with(State.new())
    }
  }

  world.leave(1_000)
  world.collector.begin_session(world.now)
  for _ in 0..=world.letters.size { world.round(10_000_000, lost: 0) }
  expect world.since_restore.all(letter => world.inbox.has(letter.full))
  expect world.state.messages.size() == 0
}
