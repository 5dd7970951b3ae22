// Lemmas about a layout's equations.
part of collection

proof fn equations_are_parities(fragments: [Fragment]) {
  require fragments.size <= max_fragments
  claim every position, fragment in fragments {
    fragment.parts == 0 or equations_of(fragments).has(fragment.parts | only(position))
  }

  claim every equation in equations_of(fragments) {
    any position, fragment in fragments {
      fragment.parts != 0 and equation == fragment.parts | only(position)
    }
  }

  if fragments.size > 0 { equations_are_parities(fragments[..fragments.size - 1]) }
}
