// The whole server, on generated layouts, against a model that knows nothing of equations. To the
// model, each fragment is a set of data fragments, and it tries every set of helpers.
import random
import server/scenarios { close, power_loss, start, write_bytes }
import /src/collection { Collection, Description, Name }
import ./support/scene { ask, receive, send, sign_in, upload_bytes, with_server }
import ./support/shelf { Shelf }

with scenarios

const keepers: List<Name> = ["ann", "bo", "cy", "di", "ed", "flo"]
const outsiders: List<Name> = ["newcomer", "fay", "gus"]
const stripe_sizes: List<Int> = [4, 4, 2]

// Bit j of `parts[i]` says whether fragment j is one of fragment i's parts.
data Layout { parts: List<Int> }

// Each number below 2^15 gives another layout of six fragments.
fn Layout.new(number: Int) -> Layout {
  Layout { parts: List.filled_by(6, i => (number >> (i * (i - 1) / 2)) & ((1 << i) - 1)) }
}

fn members(set: Int) -> List<Int> { [0, 1, 2, 3, 4, 5].filter(i => (set >> i) & 1 == 1) }

// The data fragments that are left when those in the set are added up.
fn Layout.expand(self, set: Int) -> Int {
  var sum = 0
  for i in members(set) {
    sum ^= if @parts[i] == 0 { 1 << i } else { @expand(@parts[i]) }
  }

  sum
}

fn Layout.is_allowed(self) -> Bool {
  @parts.any(parts => parts != 0) and members(63).all(i => @expand(1 << i) != 0)
}

fn Layout.descriptions(self) -> List<Description> {
  members(63).map(i => Description {
    name: Name("{i}"),
    keeper: keepers[i],
    parts: members(@parts[i]).map(part => Name("{part}")),
  })
}

test "of all layouts of six fragments, just those with a parity and no blank are accepted" {
  for number in 0..1 << 15 {
    layout = Layout(number)
    if layout.is_allowed() {
      expect Collection("curator", 10, 4, layout.descriptions()) succeeds
    } else {
      expect Collection("curator", 10, 4, layout.descriptions()) fails :layout
    }
  }
}

// ## The model

// Sets of libraries have a bit for each fragment.
type Model {
  layout: Layout,
  lost: Int,
  ways: List<Int>,  // the sets that determine the lost fragment, and have no redundant helper
  pieces: List<List<List<u8>>>,  // by stripe, and then by fragment
  wrong: List<Int> = [0, 0, 0],  // by stripe, the fragments whose pieces were made wrongly
  costs: List<Int> = [0, 0, 0, 0, 0, 0],
  survivors: Int,
  connected: Int = 0,
  skipped: List<Int> = [0, 0, 0],  // by stripe
  arrived: List<Int> = [0, 0, 0],  // by stripe
  asked: Map<Int, Int> = Map(),    // the stripe that each library has yet to answer for
  damaged: List<Int> = [0, 0, 0],  // by stripe, the other fragments that are reported damaged
  is_loss: Bool = true,            // or else it's a repair of damage
  replacement: Text = "newcomer",
  wanted: List<Int> = [0, 1, 2],
  missing: List<Int> = [0, 1, 2],
  in_hand: Int? = none,
}

fn Model.new(layout: Layout, lost: Int, edit rng: random.Rng) -> Model {
  var pieces = List<List<List<u8>>>()
  for size in stripe_sizes {
    var stripe = List<List<u8>>()
    for parts in layout.parts {
      var piece = List.filled_by(size, _ => if parts == 0 { u8(rng.below(256)) } else { 0 })
      for part in members(parts) {
        for at in 0..size { piece[at] ^= stripe[part][at] }
      }

      stripe.push(piece)
    }

    pieces.push(stripe)
  }

  survivors: Int = 63 & ~(1 << lost)
  sums = List
    .filled_by(64, set => set)
    .filter(set => set & ~survivors == 0 and layout.expand(set) == layout.expand(1 << lost))
  ways = sums.filter(set => sums.all(other => other == set or other & ~set != 0))
  Model { layout, lost, ways, pieces, survivors }
}

// Changes one piece of each stripe before its checksum is recorded. It may be the lost fragment's.
fn Model.spoil(edit self, edit rng: random.Rng) {
  for stripe in 0..stripe_sizes.size {
    fragment = rng.below(6)
    @pieces[stripe][fragment][0] ^= u8(1 + rng.below(3))
    @wrong[stripe] |= 1 << fragment
  }
}

fn Model.cost(self, stripe: Int, helpers: Int) -> Int {
  members(helpers & ~@arrived[stripe]).sum(i => @costs[i])
}

fn Model.is_enough(self, known: Int) -> Bool { @ways.any(set => set & ~known == 0) }

// Its pieces are all here, and add up to something other than what was recorded.
fn Model.has_failed(self, stripe: Int, set: Int) -> Bool {
  pieces = @pieces[stripe]
  var sum = copy pieces[@lost]
  for helper in members(set) {
    for at, byte in pieces[helper] { sum[at] ^= byte }
  }

  set & ~@arrived[stripe] == 0 and sum.any(byte => byte != 0)
}

// The cheapest of the known fragments that add up to the lost one, and haven't failed.
fn Model.cheapest(self, stripe: Int, known: Int) -> Int? {
  @ways
    .filter(set => set & ~known == 0 and not @has_failed(stripe, set))
    .min_by(set => @cost(stripe, set))
}

fn Model.available(self, stripe: Int) -> Int {
  (@connected & @survivors & ~@skipped[stripe] & ~@damaged[stripe]) | @arrived[stripe]
}

fn Model.plan(self, stripe: Int) -> Int? { @cheapest(stripe, @available(stripe)) }

// What the server should say of a stripe that has no plan.
fn Model.obstacle(self, stripe: Int) -> Text {
  if @ways.any(set => @has_failed(stripe, set)) { return "mismatch" }
  if @is_enough(@survivors & ~@damaged[stripe]) { "insufficient" } else { "unrecoverable" }
}

fn Model.is_finished(self) -> Bool { @missing.is_empty() }

// Stays with a stripe while it's workable, and then takes the lowest that is.
fn Model.go_on(edit self) {
  workable = @missing.filter(stripe => @plan(stripe) is not none)
  if @in_hand is not some(held) or not workable.has(held) { @in_hand = workable.first() }
}

// What the server should now say to a library, of its own accord.
fn Model.news(edit self, helper: Int) -> Text {
  if @asked.has(helper) { return "" }
  if @is_finished() or not members(@survivors).has(helper) { return "DONE" }

  stripe = @in_hand else return ""
  uploads = (@plan(stripe) else panic("it's workable")) & ~@arrived[stripe]
  if not members(uploads).has(helper) { return "" }
  @asked[helper] = stripe
  "SEND {stripe} {stripe_sizes[stripe]}"
}

// Checks all that the server has said since the last step. `heard` has what was already read.
fn Model.check(edit self, heard: List<(Int, Text)> = []) {
  @go_on()
  for helper in members(@connected) {
    said = heard.first_where(it => it.0 == helper)?.1 else receive(keepers[helper])
    expect said == @news(helper)
    if said == "DONE" { @hang_up(helper) }
  }

  status = send("curator", "STATUS c {@lost}")
  progress = status.strip_prefix("OK {@replacement} {@wanted.size - @missing.size}/{@wanted.size} ")
    else panic("the status is {status}")
  if @in_hand is some(stripe) and @plan(stripe) is some(best) {
    ["collecting", cost, names] = progress.words().list() else panic("the status is {status}")
    chosen = names.split('^').list().sum(name => 1 << (name.to_int() else panic("not a fragment")))
    expect cost == "{@cost(stripe, best)}"
      and chosen & ~@arrived[stripe] == best & ~@arrived[stripe]
    expect chosen & ~@available(stripe) == 0 and @cheapest(stripe, chosen) == chosen
    expect members(chosen).all(helper => not @is_enough(chosen & ~(1 << helper)))
  } else {
    expect progress == if @missing.first() is some(lowest) { @obstacle(lowest) } else { "rebuilt" }
  }

  runs = match @missing {
    [0, 2] => " 0 2"
    [only] => " {only}"
    [first, ..] => " {first}-{first + @missing.size - 1}"
    [] => ""
  }

  expect send("curator", "MISSING c {@lost}") == "OK{runs}"
}

// ## Steps, each taken on both the server and the model

// Returns what followed the reply.
fn after_reply(heard: Str, reply: Str) -> Text {
  (first, rest) = heard.cut('\n')
  expect first == reply
  rest else ""
}

// No two sets of uploads cost the same, so there's one right plan.
fn Model.offer(edit self, helper: Int, edit rng: random.Rng) -> (Int, Text) {
  @costs[helper] = 64 * rng.below(4) + (1 << helper)
  @connected |= 1 << helper
  for edit skipped in @skipped { skipped &= ~(1 << helper) }
  sign_in(keepers[helper])
  (helper, after_reply(send(keepers[helper], "OFFER c {@lost} {@costs[helper]}"), "OK"))
}

fn Model.hang_up(edit self, helper: Int) {
  close(keepers[helper])
  @connected &= ~(1 << helper)
  @asked.swap_remove(helper)
}

// Nobody is asked until the last of them has called in.
fn Model.gather(edit self, edit rng: random.Rng) {
  sign_in("curator")
  var heard = List<(Int, Text)>()
  for helper in members(@survivors) {
    expect heard.all(it => it.1 == "" or @is_finished())
    heard.push(@offer(helper, edit rng))
  }

  @check(if @is_finished() { heard } else { copy heard.last_items(1) })
}

type Answer = good | bad | skip

fn Model.answer(edit self, helper: Int, answer: Answer) {
  stripe = @asked.swap_remove(helper) else panic("it was asked")
  is_late = not @missing.has(stripe) or not members(@survivors).has(helper)
  var piece = copy @pieces[stripe][helper]
  if answer is :bad { piece[0] ^= 1 }
  heard = if answer is :skip {
    send(keepers[helper], "SKIP")
  } else {
    upload_bytes(keepers[helper], piece)
  }

  reply = match answer {
    :good | :bad if is_late => "ERR late"
    :bad => "ERR checksum"
    :good | :skip => "OK"
  }

  if not is_late {
    if answer is :good { @arrived[stripe] |= 1 << helper } else { @skipped[stripe] |= 1 << helper }
    if @cheapest(stripe, @arrived[stripe]) is not none { @missing.retain(other => other != stripe) }
  }

  @check([(helper, after_reply(heard, reply))])
}

fn Model.take_step(edit self, edit rng: random.Rng) {
  helper = rng.choice(members(@survivors)) else panic("somebody survives")
  roll = rng.below(20)
  if roll < 12 and rng.choice(@asked.keys()) is some(asked) {
    @answer(asked, if roll < 9 { :good } else if roll < 11 { :bad } else { :skip })
  } else if roll == 19 {
    power_loss()
    start([])
    for connected in members(@connected) { @hang_up(connected) }
    close("curator")
    @arrived = [0, 0, 0]
    @in_hand = none
    @gather(edit rng)
  } else if roll == 18 and members(@survivors).size > 1 and not @is_damaged(helper) {
    expect send("curator", "LOST c {helper} {keepers[helper]}") == "OK"
    @survivors &= ~(1 << helper)
    @check()
  } else if members(@connected).has(helper) {
    @hang_up(helper)
    @check()
  } else {
    @check([@offer(helper, edit rng)])
  }
}

fn Model.is_damaged(self, fragment: Int) -> Bool { @damaged.any(set => members(set).has(fragment)) }

// Reports a survivor damaged in some stripes, or cancels its report.
fn Model.change_damage(edit self, edit rng: random.Rng) {
  helper = rng.choice(members(@survivors)) else panic("somebody survives")
  if @is_damaged(helper) {
    expect send("curator", "CANCEL c {helper}") == "OK"
    for edit damaged in @damaged { damaged &= ~(1 << helper) }
  } else {
    for stripe in report_damage(helper, edit rng) { @damaged[stripe] |= 1 << helper }
  }

  @check()
}

fn report_damage(fragment: Int, edit rng: random.Rng) -> List<Int> {
  stripes = members(1 + rng.below(7))
  runs = stripes.map(stripe => "{stripe}").join(" ")
  expect send("curator", "DAMAGED c {fragment} {runs}") == "OK {stripes.size}"
  stripes
}

// Names any library as the replacement. Nothing else in the model changes, so the check that
// follows shows that the helpers notice nothing.
fn Model.redirect(edit self, edit rng: random.Rng) {
  choices = if rng.below(3) == 0 { keepers } else { outsiders }
  library = rng.choice(choices) else panic("there are several")
  reply = if not @is_loss {
    "ERR forbidden"
  } else if keepers.has(library) and library != keepers[@lost] {
    "ERR keeper"
  } else {
    "OK"
  }

  expect send("curator", "REDIRECT c {@lost} {library}") == reply
  if reply == "OK" { @replacement = library }
  @check()

  is_refused = ask(library, "GET c {@lost} 0") == "ERR forbidden"
  expect is_refused == (library != @replacement)
}

// Every survivor offers again, and answers whatever it's asked.
fn Model.finish(edit self, edit rng: random.Rng) {
  var willing = @connected
  for skipped in @skipped { willing &= ~skipped }
  for helper in members(@survivors & ~willing) {
    if members(@connected).has(helper) {
      @hang_up(helper)
      @check()
    }

    @check([@offer(helper, edit rng)])
  }

  while @asked.keys().first() is some(helper) { @answer(helper, :good) }
}

fn Model.register(edit self, is_damaged: Bool, edit rng: random.Rng) {
  words = @layout.descriptions().map(it => {
    "{it.name}@{it.keeper}{if it.parts.is_empty() { "" } else { "=" }}{it.parts.join("^")}"
  })

  // The model makes its own fragments, since it spoils single pieces of them.
  fragments =
    Map.of(members(63), i => (Text(keepers[i]), @pieces.flat_map(stripe => copy stripe[i])))
  _ = Shelf { layout: words.join(" "), stripe_size: 4, fragments }.register()
  if is_damaged {
    @wanted = report_damage(@lost, edit rng)
    @missing = @wanted
    @is_loss = false
    @replacement = keepers[@lost]
  } else {
    expect send("curator", "LOST c {@lost} newcomer") == "OK"
  }

  close("curator")
}

// A seed spreads the runs evenly over the layouts, where drawn values would lean toward empty ones.
test "any layout is repaired as the model says, whatever its helpers do" (seed: u64) {
  repair_as_modeled(seed, wrong_pieces: 0)
}

test "a layout with wrong pieces is repaired as the model says, whatever its helpers do" (
  seed: u64,
) {
  repair_as_modeled(seed, wrong_pieces: 1 + Int(seed % 2))
}

test "damaged fragments are repaired, and help with repairs, as the model says" (seed: u64) {
  repair_as_modeled(seed, wrong_pieces: Int(seed % 2), has_damage: true)
}

test "a repair that keeps being redirected goes on as the model says" (seed: u64) {
  repair_as_modeled(
    seed,
    wrong_pieces: Int(seed % 2),
    has_damage: seed % 3 == 0,
    has_redirects: true,
  )
}

fn repair_as_modeled(
  seed: u64,
  wrong_pieces: Int,
  has_damage: Bool = false,
  has_redirects: Bool = false,
) {
  var rng = random.new(seed), layout = Layout(0)
  while not layout.is_allowed() { layout = Layout(rng.below(1 << 15)) }
  with_server(() => {
    var model = Model(layout, rng.below(6), edit rng)
    for _ in 0..wrong_pieces { model.spoil(edit rng) }
    model.register(has_damage and rng.below(2) == 0, edit rng)
    model.gather(edit rng)
    for _ in 0..16 {
      if has_damage and rng.below(3) == 0 { model.change_damage(edit rng) }
      if has_redirects and rng.below(2) == 0 { model.redirect(edit rng) }
      model.take_step(edit rng)
    }

    model.finish(edit rng)

    // A stripe is only left if its record is wrong, or the sound survivors aren't enough.
    for stripe in model.missing {
      wrong = model.wrong[stripe]
      expect members(wrong).has(model.lost)
        or not model.is_enough(model.survivors & ~wrong & ~model.damaged[stripe])
    }

    sign_in(model.replacement)
    for stripe, pieces in model.pieces {
      reply = write_bytes(model.replacement, "GET c {model.lost} {stripe}\n", 1s).bytes()
      piece = pieces[model.lost]
      expect reply
        == if not model.wanted.has(stripe) {
          concat(["ERR range\n"])
        } else if not model.missing.has(stripe) {
          concat(["OK {piece.size}\n", piece, "\n"])
        } else {
          concat(["ERR {model.obstacle(stripe)}\n"])
        }
    }
  })
}
