// Moves a store that has bad pages.

import flushstore { Error, KeyValue, MoveError, Outcome, Store, Transaction }
import random
import ../device { Device }
import ../simulated { Failure, Loss, Operation, SimulatedDisk }
import ./helpers {
  keys_of, move_to, range, records_in, restart_on, text_at, thousand, thousand_pages,
  thousand_records,
}

// A store, and the disk that it's on.
unique type Site { disk: SimulatedDisk, store: Store }

fn Site.of_thousand() -> Site {
  var disk = SimulatedDisk.new(loss: each(Loss.all))
  store = with Device = edit disk { thousand() }
  Site { disk, store }
}

fn Site.restart(edit self) { @store = restart_on(edit @disk) }

fn Site.move(edit self, salvage: Bool) {
  var disk = SimulatedDisk.new(loss: @disk.loss)
  with Device = edit @disk { move_to(edit @store, edit disk, salvage) }
  @disk = disk
  @restart()
}

fn Site.change(edit self, put: Str, deleted: Str) {
  var transaction = Transaction()
  transaction.put(put, "new")
  transaction.delete(deleted)
  with Device = edit @disk { expect @store.commit(transaction) == :committed }
}

fn Site.checkpoint(edit self) {
  with Device = edit @disk { @store.checkpoint() }
}

// Gives each key's value, or "absent" or "lost". In the thousand, a value is its key.
fn Site.answers(edit self, keys: Str) -> Text {
  with Device = edit @disk {
    keys.words()
      .map(key => {
        answer = (text_at(@store, key) else "absent") catch Error.lost { "lost" }
        copy answer.trim()
      })
      .join(" ")
  }
}

// Counts the records that a visit gives, in order, before it fails as lost.
fn Site.count_known(edit self) -> Size {
  var keys = List<Text>()
  with Device = edit @disk {
    expect @store.each((key, _) => keys.push(key.utf8_lossy())) fails Error.lost
  }

  expect keys.is_sorted()
  keys.size
}

// The page of k456 to k493 is lost, after a put of k460 and a delete of k461.
fn Site.salvaged() -> Site {
  var site = Site.of_thousand(), disk = SimulatedDisk.new(loss: site.disk.loss)
  site.change("k460", "k461")
  site.disk.corrupt(thousand_pages, 50_000)
  with Device = edit site.disk {
    expect move_to(edit site.store, edit disk) fails MoveError.old_device(:damaged(_))
    move_to(edit site.store, edit disk, salvage: true)
  }

  site.disk = disk
  site.restart()
  site
}

test "a salvage loses a bad page's range, apart from the keys that have changed since" {
  var site = Site.salvaged()
  expect site.store.lost_ranges() == [range("k456", "k494")]
  expect site.answers("k455 k494 k460 k461 k455x") == "k455 k494 new absent absent"
  expect site.answers("k456 k470x k493x") == "lost lost lost"
  expect site.count_known() == 963
}

// Gives the keys of a listing, or "lost".
fn Site.listed(edit self, start: Str, end: Str? = none, limit: Size) -> Text {
  with Device = edit @disk {
    keys_of(@store.list(start, end?.bytes, limit)) catch Error.lost { "lost" }
  }
}

test "a listing fails as lost just if it would have to pass a lost key" {
  var site = Site.salvaged()
  expect site.listed("k454", limit: 2) == "k454 k455"
  expect site.listed("k454", "k456", limit: 10) == "k454 k455"
  expect site.listed("k494", limit: 2) == "k494 k495"
  expect site.listed("k470", "k470", limit: 10) == ""
  expect site.listed("k454", limit: 3) == "lost"
  expect site.listed("k470", "k471", limit: 10) == "lost"
  expect site.listed("k493x", limit: 1) == "lost"

  // These keys are known, and the ones just after them aren't.
  expect site.listed("k460", limit: 1) == "k460" and site.listed("k460", limit: 2) == "lost"
  expect site.listed("k461", "k461\0", limit: 10) == "" and site.listed("k461", limit: 1) == "lost"

  site.change("k456", "k455")
  expect site.listed("k454", limit: 2) == "k454 k456"
}

fn Site.moved_again() -> Site {
  var site = Site.salvaged()
  site.change("k470", "k471")
  site.checkpoint()
  site.restart()
  site.move(salvage: false)
  site
}

fn Site.check_moved_again(edit self) {
  expect @store.lost_ranges() == [range("k456", "k494")]
  expect @answers("k461 k470 k471 k472") == "absent new absent lost"
  expect @count_known() == 964
}

test "losses last through a checkpoint, a restart and a move without salvage" {
  var site = Site.moved_again()
  site.check_moved_again()
}

test "the ranges of neighboring pages are joined, and the last page's has no end" {
  var site = Site.of_thousand()
  for at in [50_000, 54_000, 105_999] { site.disk.corrupt(thousand_pages, at) }
  site.move(salvage: true)
  expect site.store.lost_ranges() == [range("k456", "k532"), range("k988")]
  expect site.listed("k987", limit: 1) == "k987" and site.listed("k987", limit: 2) == "lost"
  expect site.answers("z a") == "lost absent" and site.count_known() == 912
}

test "a second salvage joins its range to one that it overlaps" {
  var site = Site.salvaged()
  pages = site.disk.file_ids().filter(file => file.kind is :pages)

  // This page starts with k460, and goes on with k494.
  site.disk.corrupt(pages[0], 456 * 106)
  site.move(salvage: true)
  expect site.store.lost_ranges() == [range("k456", "k532")]
  expect site.answers("k455 k460 k461 k494 k532") == "k455 lost lost lost k532"
}

test "a key that a checkpoint dropped from the start of the next page is lost too" {
  var site = Site.of_thousand()
  site.change("k495", "k494")
  site.checkpoint()
  site.disk.corrupt(thousand_pages, 50_000)
  site.move(salvage: true)
  expect site.store.lost_ranges() == [range("k456", "k495")]
  expect site.answers("k494 k495") == "lost new"
}

test "a store that has lost every page still takes commits and checkpoints" {
  var site = Site.of_thousand()
  site.disk.plan(Failure { operation: :read, times: 1000 })
  site.move(salvage: true)
  expect site.store.lost_ranges() == [range("k000")] and site.count_known() == 0

  site.change("k460", "k461")
  site.checkpoint()
  site.restart()
  expect site.answers("a k000 k460 k461 k462") == "absent lost new absent lost"
  expect site.count_known() == 1
}

test "any two failed reads in a row lose nothing" {
  var site = Site.of_thousand()
  site.disk.plan(Failure { operation: :read, after: each(0..27), times: 2 })
  site.move(salvage: true)
  expect site.store.lost_ranges().is_empty()
  with Device = edit site.disk { expect records_in(site.store) == thousand_records() }
}

fn Site.restore(edit self) -> Outcome {
  var transaction = Transaction()
  transaction.put("k472", "restored")
  transaction.accept_losses()
  with Device = edit @disk { @store.commit(transaction) }
}

fn Site.check_restored(edit self) {
  expect @store.lost_ranges().is_empty()
  expect @answers("k456 k461 k472") == "absent absent restored"
  expect @listed("k455", limit: 5) == "k455 k460 k470 k472 k494"
  with Device = edit @disk { expect records_in(@store).size == 965 }
}

test "losses are only accepted by a transaction that commits, which takes one flush" {
  var site = Site.moved_again()
  site.disk.capacity = Size(site.disk.used_bytes() + 20_000)
  expect site.restore() == :failed(:disk(:no_space))
  site.check_moved_again()
  site.restart()
  site.check_moved_again()

  site.disk.capacity = none
  flushes = site.disk.flushes
  expect site.restore() == :committed and site.disk.flushes == flushes + 1
  site.check_restored()
  site.restart()
  site.check_restored()

  if each(true, false) { site.checkpoint() } else { site.move(salvage: false) }
  site.restart()
  site.check_restored()
}

test "an unknown acceptance takes effect whole or not at all" {
  var site = Site.moved_again()
  for operation in [Operation.flush, :truncate, :create] {
    site.disk.plan(Failure { operation, times: 1000 })
  }

  :unknown(id) = site.restore() else panic("nothing has been made durable")
  site.check_moved_again()
  site.disk.heal()
  site.restart()
  if site.disk.loss is not :mixed {
    expect (site.store.settle(id) == :committed) == (site.disk.loss is :keeps_all)
  }

  if site.store.settle(id) == :committed { site.check_restored() } else { site.check_moved_again() }
}

// Makes a few changes, to the store and to what each key should read as.
fn Site.commit_at_random(edit self, edit rng: random.Rng, edit answers: Map<Text, Text>) {
  var transaction = Transaction()
  for _ in 0..rng.below(12) {
    key = copy answers.key_at(rng.below(answers.size))
    if rng.below(3) == 0 {
      transaction.delete(key)
      answers[key] = "absent"
    } else {
      answers[key] = "{rng.below(1_000_000)}"
      transaction.put(key, answers[key].pad_end([10, 1500, 5000][rng.below(3)]))
    }
  }

  if rng.below(12) == 0 {
    transaction.accept_losses()
    for _, edit answer in answers {
      if answer == "lost" { answer = "absent" }
    }
  }

  with Device = edit @disk { expect @store.commit(transaction) == :committed }
}

// Damages some pages. Just the keys that can't be read then should be lost by a salvage.
fn Site.damage_at_random(edit self, edit rng: random.Rng, edit answers: Map<Text, Text>) {
  for file in @disk.file_ids().filter(file => file.kind is :pages) {
    size = with Device = edit @disk { Device.size(file) }
    @disk.corrupt(file, rng.below(size))
  }

  for key, edit answer in answers {
    with Device = edit @disk {
      _ = @store.get(key) catch _ { answer = "lost" }
    }
  }
}

test "each key reads as a plain map says, through any salvages and acceptances" {
  set_time_limit(120s)
  seed = each(0..60)
  var rng = random.new(seed), disk = SimulatedDisk.new(seed, Loss.all[seed % 3])
  store = restart_on(edit disk)
  var site = Site { disk, store }
  var answers = Map.of(List.filled_by(40, key => key.zero_pad(2)), key => (key, copy "absent"))
  for _ in 0..60 {
    match rng.below(8) {
      0 => site.checkpoint()
      1 => site.restart()
      2 => site.move(salvage: false)
      3 => {
        site.damage_at_random(edit rng, edit answers)
        site.move(salvage: true)
      }
      else => site.commit_at_random(edit rng, edit answers)
    }

    expect site.answers(answers.keys().join(" ")) == answers.values().join(" ")
    known = answers.count((_, answer) => answer != "lost" and answer != "absent")
    if site.store.lost_ranges().is_empty() {
      with Device = edit site.disk { expect records_in(site.store).size == known }
    } else {
      expect site.count_known() == known
    }
  }
}

type Listed = records(List<KeyValue>) | failed(Error)

// A slow listing, which reads each of some sorted keys in turn.
fn read_in_turn(store: Store, keys: [Text], limit: Size) -> Listed {
  var found = List<KeyValue>()
  for key in keys {
    if found.size == limit { break }
    answer = store.get(key) catch cause { return :failed(cause) }
    if answer is some(value) { found.push(KeyValue { key: key.bytes, value }) }
  }

  :records(found)
}

fn Site.check_listings(edit self, edit rng: random.Rng, keys: [Text]) {
  for _ in 0..12 {
    start = rng.below(keys.size)
    end = min(start + rng.below([3, 12, 100][rng.below(3)]), keys.size)
    limit = rng.below([3, 30][rng.below(2)])
    with Device = edit @disk {
      listed = Listed.records(@store.list(keys[start], keys.get(end)?.bytes, limit)) catch cause {
        Listed.failed(cause)
      }

      expect listed == read_in_turn(@store, keys[start..end], limit)
    }
  }
}

test "a listing answers as reads of its keys do, through any damage, salvages and acceptances" {
  set_time_limit(120s)
  seed = each(0..60)
  var rng = random.new(seed), disk = SimulatedDisk.new(seed)
  store = restart_on(edit disk)
  var site = Site { disk, store }

  // No key comes between those of a group. Its last is never written, and so stands for all the
  // keys from there up to the next group.
  groups = ["", "a", "b", "c", "d", "e", "f", "g", "h", "i"]
  keys = groups.flat_map(group => List.filled_by(4, zeros => group + "\0".repeat(zeros)))
  written = keys.filter(key => not key.ends_with("\0\0\0"))
  var answers = Map.of(written, key => (key, copy "absent"))
  for _ in 0..40 {
    match rng.below(6) {
      0 | 1 => site.checkpoint()
      2 => {
        site.damage_at_random(edit rng, edit answers)
        site.commit_at_random(edit rng, edit answers)
        site.check_listings(edit rng, keys)
        site.move(salvage: true)
      }
      else => site.commit_at_random(edit rng, edit answers)
    }

    site.check_listings(edit rng, keys)
  }
}
