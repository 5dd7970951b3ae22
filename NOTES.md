# Notes

## Open questions
SPEC.md is a brief, so these were decided without the owner.

- **Who may declare a fragment lost?** The collection's curator (the library that registered it) or
  the fragment's keeper. Whoever does so names the replacement, which may then read that fragment.
- **How long do the others have to call in?** Uploads begin once every surviving library has called
  in, or one of them has waited 30 seconds. A library that calls in later is still considered.
- **What is a cost?** A whole number for uploading one stripe, in a unit that the members agree on.
  A piece that has already arrived costs nothing more.

## Rules that must always hold
1. The libraries that are asked to upload are always enough to determine the missing fragment.
2. No chosen helper is redundant, and no other sufficient choice would cost less.
3. Nobody is ever served a stripe that doesn't match its recorded checksum.
4. If the available fragments can't determine the missing one, the server says so and never
   guesses. If they can, it doesn't give up.
5. When a helper leaves, what has arrived is kept, and nobody is asked to upload it again.
6. A recorded checksum never changes, and a stripe that's reported as rebuilt survives a crash.
7. Only the replacement library can download a rebuilt fragment.
