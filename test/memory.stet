// Stalls repairs until their pieces would fill the built server's memory, and expects each to
// finish once its helpers are back. No helper may hear anything but OK.
//
// It runs in an empty folder, with the program's path in PROGRAM and a free port in PORT.
import net
import random
import settings
import tasks
import server/listener { Connection }
import ./client {
  as_library, ask, download, hear, name, register_and_lose, start_server, stop_server, stripe_size,
  upload,
}

const replacement = 64

// A collection whose first fragment is lost. Its last is the parity of all the others, so every
// survivor is needed.
data Repair { collection: Text, survivors: Int, stripes: Int, noise: List<u8> }

// A data fragment's piece is the noise with a byte of its own changed, so the parity is quick to
// make.
fn Repair.piece(self, n: Int, stripe: Int) -> List<u8> {
  parts = if n < @survivors { [n] } else { numbers_below(@survivors) }
  var piece = if parts.size % 2 == 1 { copy @noise } else { List.filled(stripe_size, u8(0)) }
  for part in parts { piece[64 * stripe + part] ^= 1 }
  piece
}

fn numbers_below(end: Int) -> List<Int> { List.filled_by(end, n => n) }

fn Repair.target(self) -> Text { "{@collection} {name(0)}" }

fn Repair.open(port: net.Port, collection: Str, survivors: Int, stripes: Int) -> Repair {
  var rng = random.new(1)
  noise = rng.bytes(stripe_size)
  repair = Repair { collection, survivors, stripes, noise }
  parts = List.filled(survivors, List<Int>()) + [numbers_below(survivors)]
  register_and_lose(
    port,
    collection,
    stripes * stripe_size,
    parts,
    replacement,
    (n, stripe) => repair.piece(n, stripe),
  )
  repair
}

// The first `helpers` skip each of those stripes, after everyone else's piece of it has arrived.
data Skips { helpers: Int = 0, stripes: List<Int> = [] }

// What the helpers of one repair have done since they offered.
type Uploads { sent: Int = 0, accepted: Map<Int, Int> = Map() }

shared port Helpers = Uploads { add_sent, add_accepted, total, accepted_for }

fn Uploads.add_sent(edit self) { @sent += 1 }

fn Uploads.add_accepted(edit self, stripe: Int) { @accepted.increment(stripe) }

fn Uploads.total(self) -> Int { @sent }

fn Uploads.accepted_for(self, stripe: Int) -> Int { @accepted.get(stripe) else 0 }

fn Repair.help(self, edit connection: Connection, n: Int, skips: Skips) {
  ask(edit connection, "OFFER {@target()} 1", "OK")
  while hear(edit connection).words().list() is ["SEND", word, size] {
    stripe = word.to_int() else panic("a stripe is a number")
    if n <= skips.helpers and skips.stripes.has(stripe) {
      while Helpers.accepted_for(stripe) < @survivors - skips.helpers
        and tasks.sleep(1ms) is :woke {}
      ask(edit connection, "SKIP", "OK")
    } else {
      Helpers.add_sent()
      reply = upload(edit connection, size, @piece(n, stripe))
      if reply != "OK" {
        panic("a good piece of stripe {stripe} of {@collection} gave {reply}")
      }

      Helpers.add_accepted(stripe)
    }
  }
}

fn Repair.wait_for(self, edit connection: Connection, status: Str) {
  start = Clock.monotonic()
  loop {
    connection.send("STATUS {@target()}\n")
    reply = hear(edit connection)
    if reply == "OK {name(replacement)} {status}" { return }
    if Clock.monotonic() - start > 60s { panic("{@collection} stayed at {reply}") }
    _ = tasks.sleep(20ms)
  }
}

// Has every survivor offer, and hang up once the repair has that status. Returns their uploads.
fn Repair.run(self, port: net.Port, status: Str, skips: Skips = Skips {}) -> Int {
  with Helpers = Uploads {} {
    tasks.cancel_when(
      () => as_library(port, 0, connection => @wait_for(edit connection, status)),
      () => {
        _ = tasks.map_index(@survivors, i => {
          as_library(port, i + 1, connection => @help(edit connection, i + 1, skips)) catch e {
            if not tasks.is_canceled() { panic("a helper was cut off: {e}") }
          }
        })

        _ = tasks.sleep(forever)
      },
    )

    Helpers.total()
  }
}

// Returns the uploads that it took.
fn Repair.finish(self, port: net.Port) -> Int {
  uploads = @run(port, "{@stripes}/{@stripes} rebuilt")
  as_library(port, replacement, connection => {
    for stripe in 0..@stripes {
      download(edit connection, @collection, stripe, @piece(0, stripe))
    }
  })

  uploads
}

fn with_server<E>(port: net.Port, data: Str, memory: Str, scene: fn() fails E) {
  server = start_server(port, data, memory)
  scene()
  stop_server(server)
}

// Two helpers skip 12 stripes, which leaves 204 MiB set aside. Returns the uploads after that.
fn stall_one(port: net.Port) -> Int {
  repair = Repair.open(port, "c", survivors: 19, stripes: 30)
  _ = repair.run(port, "18/30 insufficient", Skips { helpers: 2, stripes: numbers_below(12) })
  repair.finish(port)
}

// Two repairs set aside 224 MiB each, and then a sound one begins.
fn stall_two(port: net.Port) {
  for collection in ["x", "y"] {
    stalled = Repair.open(port, collection, survivors: 15, stripes: 20)
    _ = stalled.run(port, "0/20 insufficient", Skips { helpers: 1, stripes: numbers_below(20) })
  }

  if Repair.open(port, "z", survivors: 15, stripes: 20).finish(port) != 300 {
    panic("a piece of a stripe in hand was asked for twice")
  }
}

// In little memory, and with the store's cache full, the listener would stop reading pieces before
// the store refused one.
fn stall_after_downloads(port: net.Port) {
  _ = Repair.open(port, "sound", survivors: 2, stripes: 40).finish(port)
  repair = Repair.open(port, "c", survivors: 8, stripes: 16)
  _ = repair.run(port, "0/16 insufficient", Skips { helpers: 1, stripes: numbers_below(16) })
  _ = repair.finish(port)
}

// Three repairs of drawn widths stall at once, on drawn stripes, and then all go on at once. Their
// stripes in hand take 24 MiB at most, and those set aside up to 336.
fn stall_drawn(port: net.Port, seed: u64) {
  var rng = random.new(seed), stalls = List<(Repair, Skips)>()
  for collection in ["x", "y", "z"] {
    repair = Repair.open(port, collection, survivors: rng.between(5, 8), stripes: 16)
    stripes = rng.sample(numbers_below(16), Size(rng.between(10, 16)))
    stalls.push((repair, Skips { helpers: rng.between(1, 2), stripes }))
  }

  _ = tasks.map(stalls, ((repair, skips)) => {
    repair.run(port, "{16 - skips.stripes.size}/16 insufficient", skips)
  })

  _ = tasks.map(stalls, ((repair, _)) => repair.finish(port))
}

fn main() {
  port = settings.port("PORT") else panic("PORT isn't set")
  with_server(port, "roomy", "2G", () => {
    if stall_one(port) != 24 { panic("a piece was given up with memory to spare") }
  })

  with_server(port, "one", "256M", () => _ = stall_one(port))
  with_server(port, "two", "512M", () => stall_two(port))
  with_server(port, "small", "64M", () => stall_after_downloads(port))
  for seed in 1..=2 {
    with_server(port, "drawn{seed}", "160M", () => stall_drawn(port, u64(seed)))
  }
}
