// What a helper's connection does to a repair. The Round decides, and this saves what it rebuilds.
part of state

// One connection's place in a repair. `position` is the fragment that its library keeps.
pub data Post { repair: RepairKey, library: Name, position: Position, seat: Seat }

pub fn State.post_for(self, library: Name, target: Target, take seat: Seat) -> Post {
  position = @collection(target.collection).kept_by(library) else fail Rejection.forbidden
  Post { repair: @key_of(target), library, position, seat }
}

pub fn State.call_in(edit self, post: Post, cost: Cost) {
  (name, lost) = post.repair
  collection = @collection(name)
  repair = @repair(post.repair)
  survivors = @survivors(name)
  if collection.kept_by(post.library) != post.position or not parity.has(survivors, post.position) {
    fail Rejection.forbidden
  }

  if repair.rebuilt == collection.stripe_count() { return }
  var round = @rounds.get(post.repair) else Round(collection.equations(), lost)
  round.call_in(post.position, post.seat, cost, survivors)
  @rounds.put(post.repair, round)
}

// Returns none once the repair is over, or the library has lost its place in it.
fn State.round_of(self, post: Post) -> Round? {
  round = try @rounds.get(post.repair)
  if round.is_seated(post.position, post.seat) { round } else { none }
}

// Does nothing for a connection that has lost its place.
fn State.edit_round(edit self, post: Post, make_edit: fn(edit Round)) {
  var round = @round_of(post) else return
  make_edit(edit round)
  @rounds.put(post.repair, round)
}

pub fn State.stop_calling(edit self, post: Post) {
  @edit_round(post, round => round.stop_calling())
}

pub fn State.leave(edit self, post: Post) { @edit_round(post, round => round.leave(post.position)) }

pub type Duty = wait_for_others | stand_by | upload(Stripe, size: Size) | done

pub fn State.duty(self, post: Post) -> Duty {
  round = @round_of(post) else return :done
  if round.phase is :calling { return :wait_for_others }
  if not round.needs(post.position) { return :stand_by }

  stripe = @current_stripe(post)
  collection = @collections.get(post.repair.0) else panic("a collection is never removed")
  :upload(stripe, collection.size_of(stripe))
}

fn State.current_stripe(self, post: Post) -> Stripe {
  Stripe(@repairs.get(post.repair)?.rebuilt else panic("a round ends before its repair does"))
}

// An upload takes time, and others may have finished its stripe meanwhile.
fn State.is_late(self, post: Post, stripe: Stripe) -> Bool {
  @round_of(post) is none or @current_stripe(post) != stripe
}

pub fn State.skip(edit self, post: Post, stripe: Stripe) {
  if not @is_late(post, stripe) { @edit_round(post, round => round.skip(post.position)) }
}

pub type Receipt = accepted | damaged | late

pub fn State.deliver(edit self, post: Post, stripe: Stripe, piece: Piece) -> Receipt {
  if @is_late(post, stripe) { return :late }

  record = @record_of(post.repair.0, stripe)
  var round = @round_of(post) else panic("a piece that isn't late has a round")
  delivery = round.deliver(post.position, piece, record)
  @rounds.put(post.repair, round)
  match take delivery {
    :damaged => return :damaged
    :accepted => {}
    :rebuilt(bytes) => @save_stripe(post.repair, stripe, bytes)
  }

  :accepted
}

fn State.save_stripe(edit self, key: RepairKey, stripe: Stripe, take bytes: List<u8>) {
  var repair = @repair(key)
  @stripes.insert((repair.id, stripe), RebuiltStripe { bytes })
  repair.rebuilt += 1
  if repair.rebuilt == @collection(key.0).stripe_count() { @rounds.remove(key) }
  @repairs.put(key, repair)
}
