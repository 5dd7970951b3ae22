// Why a request is turned down. The client is sent `ERR` and the case's name.
pub type Rejection =
  | syntax         // The line isn't a request. The connection is then closed.
  | name           // A name is empty or too long, or has a character that names can't have.
  | range          // A number is out of range.
  | layout         // The fragments don't make a collection, or there isn't a checksum for each.
  | stranger       // A library that's named isn't a member.
  | exists         // That name is taken, or that fragment is already being repaired.
  | missing        // There's no such thing.
  | quota          // The caller has as many of those as one library may.
  | forbidden      // The caller may not do this, as src/state/access.stet sets out.
  | order          // An earlier stripe has no checksums yet.
  | conflict       // Other checksums are already recorded for that stripe.
  | incomplete     // Some of the collection's checksums haven't been recorded.
  | keeper         // The replacement keeps another fragment of the collection, or is about to.
  | pending        // That stripe isn't rebuilt yet, but it's workable or the wait isn't over.
  | insufficient   // It can't be rebuilt from the libraries that have called in.
  | unrecoverable  // It can't be rebuilt from all of the surviving fragments either.
  | mismatch       // Each way that was tried gave the wrong checksum, or the saved copy is corrupt.
  | unreadable     // It can't be rebuilt, since the server's disk has corrupted its checksums.
