// A pretend pipeline to try the monitor on. It lives in memory, and the monitor learns of it only
// through readings, as it does of real folders.
import random
import system { FileTime }
import ./readings { FileFacts, Listing, Reading }

// `work` is the usual time that a file spends in the stage.
pub table Post | extension: Str | work: Duration {
  inbox        | "csv"          | 2s
  validate     | "csv"          | 3s
  convert      | "json"         | 5s
  outbox       | "json.gz"      | 3s
}

pub const interval = 500ms

// The demo has a limit on one stage, so that both kinds of stuck turn up.
pub const limited_post = Post.convert
pub const limit = 30s

const tick = 100ms
const time_between_files = 1200ms
const time_between_releases = 400ms  // so that a jam's backlog drains, and doesn't vanish
const first_trouble_at = 25s         // by when the stages have learned their norms
const senders: List<Text> = ["orders", "invoices", "returns", "stock", "payments"]

type Trouble =
  | jam(Post)       // nothing leaves
  | bad_file(Post)  // one file is passed over
  | outage(Post)    // the folder can't be read, though files still move

data Item { stem: Text, facts: FileFacts, ready_at: Duration }
data Spool { items: List<Item> = [], free_at: Duration = 0s }

pub type Demo {
  dice: random.Rng,
  spools: List<Spool>,
  now: Duration = 0s,
  files_made: Int = 0,
  next_file_at: Duration = 0s,
  trouble: Trouble? = none,
  troubles: Int = 0,
  next_change_at: Duration = first_trouble_at,
}

pub fn Demo.new(seed: u64) -> Demo {
  var demo = Demo { dice: random.new(seed), spools: List.filled(Post.all.size, Spool {}) }
  for post in Post.all {
    for _ in 0..3 { demo.add_file(post) }
  }

  demo
}

// Runs the pipeline up to `now`, and reads its folders.
pub fn Demo.scan(edit self, now: Duration) -> List<Reading?> {
  while @now + tick <= now {
    @now += tick
    if @now >= @next_change_at { @change_trouble() }
    if @now >= @next_file_at {
      @add_file(:inbox)
      @next_file_at = @now + @around(time_between_files)
    }

    for post in Post.all { @release_file(post) }
  }

  Post.all.map(post => some(@read(post, now)))
}

// Says what's really going on, to compare with what the monitor makes of it.
pub fn Demo.narration(self) -> Text {
  match @trouble {
    none => "a pretend pipeline, with no fault just now"
    some(:jam(post)) => "{post} is jammed"
    some(:bad_file(post)) => "{post} keeps passing over one file"
    some(:outage(post)) => "{post} can't be read, though its files still move"
  }
}

fn Demo.read(self, post: Post, now: Duration) -> Reading {
  if @trouble == :outage(post) { return :unreadable("permission denied") }
  files = Map.of(@spools[Int(post)].items, item => ("{item.stem}.{post.extension}", item.facts))
  :listed(Listing { files, started: now, ended: now })
}

// From half to one and a half times `usual`.
fn Demo.around(edit self, usual: Duration) -> Duration { usual * @dice.between(50, 150) / 100 }

fn Demo.add_file(edit self, post: Post) {
  @files_made += 1
  sender = senders[@dice.below(senders.size)]
  size = @dice.between(2_000, 900_000)
  made = FileTime.from_seconds(@now.seconds())
  facts = FileFacts { size, inode: @files_made, modified: made, changed: made }
  @put(post, "{sender}-{@files_made.zero_pad(3)}", facts)
}

fn Demo.put(edit self, post: Post, stem: Str, facts: FileFacts) {
  ready_at = @now + @around(post.work)
  @spools[Int(post)].items.push(Item { stem, facts, ready_at })
}

fn Demo.release_file(edit self, post: Post) {
  edit spool = @spools[Int(post)]
  if @trouble == :jam(post) or @now < spool.free_at { return }

  passed_over = if @trouble == :bad_file(post) { min(spool.items.size, 1) } else { 0 }
  ready = spool.items[passed_over..].find_where(item => item.ready_at <= @now) else return
  item = spool.items.remove(passed_over + ready)
  spool.free_at = @now + time_between_releases
  if Post.all.get(Int(post) + 1) is some(next) { @put(next, item.stem, item.facts) }
}

// Each kind of trouble takes its turn, so that a short look shows them all.
fn Demo.change_trouble(edit self) {
  if @trouble is not none {
    @trouble = none
    @next_change_at = @now + @around(20s)
    return
  }

  post = if @troubles == 0 { limited_post } else { Post.all[@dice.below(Post.all.size)] }
  (trouble, length): (Trouble, Duration) = match @troubles % 3 {
    0 => (:jam(post), 35s)
    1 => (:outage(post), 12s)
    else => (:bad_file(post), 35s)
  }

  @trouble = trouble
  @troubles += 1
  @next_change_at = @now + length
}
