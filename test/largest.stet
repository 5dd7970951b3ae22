// Repairs a collection of the widest kind through the built server: 64 fragments with the longest
// names, 16 parities and stripes of 1 MiB. All of the helpers are connected at once, one of them
// drops out, and the server is killed between a redirect and the download. Then a stripe of the
// same layout has the wrong checksum, so that every set of helpers fails.
//
// It runs in an empty folder, with the program's path in PROGRAM and a free port in PORT.
import exec
import net
import random
import settings
import tasks
import server/listener { Connection }
import ./client {
  as_library, ask, download, hear, name, register_and_lose, start_server, stop_server, stripe_size,
  upload,
}

const data_count = 48
const fragment_count = 64  // Library 64 keeps none, and is the replacement.
const stripe_count = 3
const fragment_size = stripe_count * stripe_size - 5

// Each parity leaves out a different data fragment, so every repair needs dozens of helpers.
fn parts_of(n: Int) -> List<Int> {
  if n < data_count { return [] }
  List.filled_by(data_count, part => part).filter(part => part != n - data_count + 1)
}

fn make_fragments() -> List<List<u8>> {
  var fragments = List<List<u8>>(), rng = random.new(1)
  for n in 0..fragment_count {
    var bytes =
      List.filled_by(fragment_size, _ => if n < data_count { u8(rng.below(256)) } else { 0 })
    for part in parts_of(n) {
      for at, byte in fragments[part] { bytes[at] ^= byte }
    }

    fragments.push(bytes)
  }

  fragments
}

fn piece_of(fragment: [u8], stripe: Int) -> [u8] {
  fragment[stripe * stripe_size..].first_items(stripe_size)
}

// The library that has lost fragment 0 is its first replacement.
fn lose_first(port: net.Port, collection: Str, fragments: [List<u8>]) {
  parts = List.filled_by(fragment_count, n => parts_of(n))
  register_and_lose(
    port,
    collection,
    fragments[0].size,
    parts,
    replacement: 0,
    (n, stripe) => copy piece_of(fragments[n], stripe),
  )
}

fn redirect(edit connection: Connection, collection: Str) {
  ask(edit connection, "REDIRECT {collection} {name(0)} {name(fragment_count - 1)}", "ERR keeper")
  ask(edit connection, "REDIRECT {collection} {name(0)} {name(fragment_count)}", "OK")
}

// The cheapest parity's library hangs up when it's asked for its second piece.
fn help(edit connection: Connection, n: Int, fragment: [u8]) {
  ask(edit connection, "OFFER wide {name(0)} {if n == data_count { 0 } else { 100 + n }}", "OK")
  loop {
    match hear(edit connection).words().list() {
      ["DONE"] => return if n == data_count { panic("the cheapest parity wasn't used") }
      ["SEND", "1", _] if n == data_count => return
      ["SEND", stripe, size] => {
        piece = piece_of(fragment, stripe.to_int() else panic("a stripe is a number"))
        if upload(edit connection, size, piece) is not ("OK" | "ERR late") {
          panic("a good piece was refused")
        }
      }
      else => panic("the server said something unexpected")
    }
  }
}

fn download_and_keep(edit connection: Connection, fragment: [u8]) {
  for stripe in 0..stripe_count {
    download(edit connection, "wide", stripe, piece_of(fragment, stripe))
  }

  ask(edit connection, "KEPT wide {name(0)}", "OK")
}

// Uploads one piece if it's asked, and expects to hear no more until the repair is canceled.
fn help_once(edit connection: Connection, n: Int, piece: [u8]) {
  ask(edit connection, "OFFER wrong {name(0)} {100 + n}", "OK")
  if hear(edit connection) == "DONE" { return }
  if upload(edit connection, "{piece.size}", piece) != "OK" { panic("a good piece was refused") }
  if hear(edit connection) != "DONE" { panic("a library was asked twice") }
}

fn cancel_at_mismatch(edit connection: Connection) {
  start = Clock.monotonic()
  loop {
    connection.send("STATUS wrong {name(0)}\n")
    status = hear(edit connection)
    if Clock.monotonic() - start > 10s { panic("there was no mismatch within 10 s") }
    if status == "OK {name(fragment_count)} 0/1 mismatch" { break }
    _ = tasks.sleep(100ms)
  }

  Console.print("mismatch after {Clock.monotonic() - start}")
  ask(edit connection, "CANCEL wrong {name(0)}", "OK")
}

fn repair_in_vain(port: net.Port, fragments: [List<u8>]) {
  var pieces = fragments.map(fragment => copy piece_of(fragment, 0))
  pieces[0][0] ^= 1
  lose_first(port, "wrong", pieces)
  _ = tasks.map_index(fragment_count, n => {
    as_library(port, n, connection => {
      if n == 0 {
        redirect(edit connection, "wrong")
        cancel_at_mismatch(edit connection)
      } else {
        help_once(edit connection, n, pieces[n])
      }
    })
  })
}

fn main() {
  port = settings.port("PORT") else panic("PORT isn't set")
  fragments = make_fragments()
  server = start_server(port)
  lose_first(port, "wide", fragments)
  _ = tasks.map_index(fragment_count - 1, i => {
    as_library(port, i + 1, connection => help(edit connection, i + 1, fragments[i + 1]))
  })

  as_library(port, 0, connection => redirect(edit connection, "wide"))
  _ = exec.stop(server, :kill, 10s)
  restarted = start_server(port)
  as_library(port, fragment_count, connection => download_and_keep(edit connection, fragments[0]))
  repair_in_vain(port, fragments)
  stop_server(restarted)
}
