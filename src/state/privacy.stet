// A rebuilt fragment is private to its replacement. Nothing calls this code, which is here to be
// proved.
part of state

type Outcome<T> = replied(T) | refused(Rejection)

// Other bytes for one stripe of a repair.
pub data Secret { repair: RepairKey, stripe: Stripe, bytes: List<u8> }

// Whether a read gives the same reply or refusal after the stripe is replaced, unless the library
// is that repair's replacement.
inline fn is_hidden<T: Copy + Owned>(
  edit state: State,
  library: Name,
  secret: Secret,
  read: fn(State) -> T fails Rejection,
) -> ProofOnly<Bool> {
  repair = state.repairs.get(secret.repair) else return proof_only(true)
  if repair.replacement == library { return proof_only(true) }

  before = outcome(() => read(state))
  state.stripes.put((repair.id, secret.stripe), RebuiltStripe { bytes: secret.bytes })
  after = outcome(() => read(state))
  proof_only(identical(before, after))
}

fn outcome<T>(read: fn() -> T fails Rejection) -> Outcome<T> {
  :replied(read() catch reason { return :refused(reason) })
}

pub fn get_keeps_secret(
  edit state: State,
  library: Name,
  secret: Secret,
  target: Target,
  stripe: Stripe,
) -> ProofOnly<Bool> fails nothing {
  proved require state.is_valid()
  claim result

  is_hidden(edit state, library, secret, seen => seen.download(library, target, stripe))
}

pub fn status_keeps_secret(
  edit state: State,
  library: Name,
  secret: Secret,
  target: Target,
) -> ProofOnly<Bool> fails nothing {
  claim result

  is_hidden(edit state, library, secret, seen => seen.status(target))
}

pub fn missing_keeps_secret(
  edit state: State,
  library: Name,
  secret: Secret,
  target: Target,
) -> ProofOnly<Bool> fails nothing {
  claim result

  is_hidden(edit state, library, secret, seen => seen.missing(target))
}

pub fn show_keeps_secret(
  edit state: State,
  library: Name,
  secret: Secret,
  name: Name,
) -> ProofOnly<Bool> fails nothing {
  claim result

  is_hidden(edit state, library, secret, seen => seen.collection(name))
}

pub fn repairs_keeps_secret(edit state: State, library: Name, secret: Secret) -> ProofOnly<Bool>
    fails nothing {
  claim result

  is_hidden(edit state, library, secret, seen => seen.repairs_involving(library))
}
