// The other search for squared settings. Near its root a layer has at most two to choose from, so
// this tries every choice, which is at most 64.
part of squares

// Returns none if none fits. Of choices that tie, it gives the first that `mixes` does.
fn cleanest_choice(plan: Plan, lowest: [Square]) -> List<Square>? {
  proved require are_lowest(plan, lowest)
  claim if result is some(best) { are_a_choice(plan, best) and none_can_rise(plan.shot, best) }
  claim every other: List<Square> {
    if are_a_choice(plan, other) { result is some(best) and noise(best) <= noise(other) }
  }

  claim never panics
  claim terminates

  shot = plan.shot
  higher =
    lowest.map(it => Square { ..it, root: max(it.root, min(it.nearest(), most_root(it.pass))) })
  lower = lowest.map(it => Square {
    ..it,
    root: max(it.root, if shot.moves_samples { it.nearest() - 1 } else { it.planned.isqrt() }),
  })

  choices = mixes(higher, lower)
  prove every other: List<Square> {
    if are_a_choice(plan, other) { is_mix(other, higher, lower) }
  }

  allowance_ms = shot.farm.allowance_ms()
  var best: List<Square>? = none, best_noise = 0.0
  for at, choice in choices {
    invariant if best is some(layers) { are_a_choice(plan, layers) and best_noise == noise(layers) }
    invariant if best is some(layers) { none_can_rise(shot, layers) }

    // The best so far is no grainier than any choice that has been tried.
    invariant every tried in choices[..at] {
      if are_a_choice(plan, tried) { best is some(layers) and noise(layers) <= noise(tried) }
    }

    counts = counts_of(choice)
    proof counts_take_as_long(shot, choice)
    if shot.frame_ms(counts) > allowance_ms { continue }
    prove every square in choice {
      least_root(square.pass, shot) <= square.root <= most_root(square.pass)
    }

    prove are_a_choice(plan, choice)
    proof noise_is_a_number(shot, choice)
    its_noise = frame_noise(counts)
    if best is not none and best_noise <= its_noise { continue }

    // If a layer could rise, that choice would have come first, and been no grainier.
    proof the_first_cleanest_cannot_rise(plan, higher, choice, choices[..at])
    (best, best_noise) = (choice, its_noise)
  }

  best
}

spec fn is_mix(mix: [Square], first: [Square], second: [Square]) -> Bool {
  mix.size == first.size
    and mix.size == second.size
    and every i, square in mix { square == first[i] or square == second[i] }
}

// Whether each comes after any that only takes more of its layers from `first`.
spec fn favor(first: [Square], found: [List<Square>]) -> Bool {
  every at, mix in found {
    every other: List<Square> {
      if is_mix(other, first, mix) {
        any earlier in 0..at + 1 { found[earlier] == other }
      }
    }
  }
}

// Every way to take each layer from one list or the other.
fn mixes(first: [Square], second: [Square]) -> List<List<Square>> {
  proved require first.size == second.size
  claim every mix in result { is_mix(mix, first, second) }
  claim every mix: List<Square> {
    if is_mix(mix, first, second) { result.has(mix) }
  }

  claim favor(first, result)
  claim never panics
  claim terminates

  var found: List<List<Square>> = [[]]
  for i in 0..first.size {
    invariant every mix in found { is_mix(mix, first[..i], second[..i]) }
    invariant found.last() == second[..i] and favor(first[..i], found)

    longer = found.map(mix => mix + [first[i]]) + found.map(mix => mix + [second[i]])
    proof adding_a_layer_keeps_the_order(first[..i + 1], second[i], found, longer)
    found = longer
  }

  found
}
