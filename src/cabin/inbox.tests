import system { FakeDisk }
import /share/calling { Item, Part, Reply }
import ./damage { Damage }

with Fs, Disk, FileInfo, FileControl = FakeDisk.new()

const record_file = "inbox/.collector.json"

// Saves a collector, and returns the bytes of its record.
fn saved_record(collector: Collector) -> List<u8> {
  io.make_folders("inbox")
  save_collector("inbox", collector)
  io.read(record_file)
}

// A damaged record has to be named, unless it still says just what was saved.
fn expect_no_harm(saved: Collector, damaged: [u8]) {
  Fs.files[record_file] = copy damaged
  loaded = load_collector("inbox") catch e {
    expect "{e}".contains(record_file)
    return
  }

  expect json.encode(loaded) == json.encode(saved)
}

test "a record reads back as it was saved" (collector: Collector) {
  _ = saved_record(collector)
  expect json.encode(load_collector("inbox")) == json.encode(collector)
}

test "no wrong bit changes what a record says" {
  var collector = Collector()
  collector.begin_session(Moment.from_seconds(1_800_000_000))
  bytes = concat(["mum\nTake 10 mg a day. ", "x".repeat(490)])
  part = Part { item: Item { id: 7, version: :full }, index: 0, count: 2, bytes }
  _ = collector.receive(Reply { round: 0, burst_size: 1, content: :part(part) })
  collector.confirm(Item { id: 8, version: :short })

  record = saved_record(collector)
  for bit in 0..8 * record.size {
    var damaged = copy record
    damaged[bit / 8] ^= u8(1) << (bit % 8)
    expect_no_harm(collector, damaged)
  }
}

type Damages = List<Damage> where it.size <= 4

test "no damage changes what any record says" (collector: Collector, damages: Damages) {
  var record = saved_record(collector)
  for damage in damages { record = damage.done_to(record) }
  expect_no_harm(collector, record)
}

test "a record with no checksum opens, and is checked once it's saved" (collector: Collector) {
  io.make_folders("inbox")
  io.save(record_file, json.encode(collector))
  record = saved_record(load_collector("inbox"))
  expect record == saved_record(collector)
  expect_no_harm(collector, record.replace(`"session":`, `"session":1`))
}
