// Why sorting the puzzles keeps what was true of them as they were taken.
part of contents

proof fn skipping_ignores_order(before: [Pick], after: [Pick], sections: [Section]) {
  require skips_only_repeats(before, sections)
  require every pick in before { after.has(pick) }
  require every pick in after { before.has(pick) }
  claim skips_only_repeats(after, sections)
}

proof fn newness_ignores_order(before: [Pick], after: [Pick]) {
  require has_no_tanks_twice(before), is_permutation(after, before)
  claim has_no_tanks_twice(after)

  prove every one in before {
    every other in before {
      looks_new(one.tanks(), other.tanks()) == looks_new(other.tanks(), one.tanks())
    }
  }
}
