// Two rules that compare the settings with any others, and then the lemmas that the searches need.
part of squares

// There are settings whenever any would keep the rules.
pub proof fn refuses_only_if_it_must(plan: Plan, other: [Square]) {
  require are_for(plan, other), are_allowed(plan.shot, other)
  claim Squares.of(plan) is not none

  lowest = lowest_roots(plan) else return
  nothing_is_cheaper_than_the_lowest(plan, lowest)
}

// If the nearest roots keep the rules, they're the settings.
pub proof fn gives_the_nearest_if_it_may(plan: Plan, nearest: [Square]) {
  require are_for(plan, nearest), are_allowed(plan.shot, nearest)
  require every square in nearest { square.root == square.nearest() }
  claim Squares.of(plan) is some(given) and every i, square in given.layers { square == nearest[i] }

  refuses_only_if_it_must(plan, nearest)
  given = Squares.of(plan) else return
  lower_roots_leave_room(given.layers, nearest)
}

proof fn lower_roots_are_fewer(lower: [Square], higher: [Square]) {
  require lower.size == higher.size
  require every i, square in lower {
    square.pass == higher[i].pass and square.root <= higher[i].root
  }

  claim every i, count in counts_of(lower) {
    count.pass == counts_of(higher)[i].pass and count.samples <= counts_of(higher)[i].samples
  }
}

proof fn lower_roots_leave_room(lower: [Square], higher: [Square]) {
  require lower.size == higher.size, lower.size <= Size.max_items()
  require every i, square in lower {
    square.pass == higher[i].pass and square.root <= higher[i].root
  }

  spec saved_ms = higher.sum(it => it.count().ms()) - lower.sum(it => it.count().ms())
  claim every i, square in lower {
    if square.root < higher[i].root {
      Square { ..square, root: square.root + 1 }.count().ms() - square.count().ms() <= saved_ms
    }
  }

  fewer_leave_room(counts_of(lower), counts_of(higher))
  prove every i, square in lower {
    if square.root < higher[i].root {
      Square { ..square, root: square.root + 1 }.count().ms() <= higher[i].count().ms()
    }
  } by {
    if square.root < higher[i].root {
      lower_is_cheaper(Square { ..square, root: square.root + 1 }, higher[i])
    }
  }
}

proof fn lower_is_cheaper(lower: Square, higher: Square) {
  require lower.pass == higher.pass, lower.root <= higher.root
  claim lower.count().ms() <= higher.count().ms()
}

proof fn counts_take_as_long(shot: Shot, layers: [Square]) {
  require layers.size == shot.passes.size
  claim (shot.frame_ms(counts_of(layers)) <= shot.farm.allowance_ms())
    == fits(shot.farm, squared_ms(shot, layers))
}

proof fn noise_is_a_number(shot: Shot, layers: [Square]) {
  require layers.size == shot.passes.size
  claim noise(layers) >= 0.0

  raising_adds_no_noise(counts_of(layers), counts_of(layers))
}

proof fn nothing_is_cheaper_than_the_lowest(plan: Plan, lowest: [Square]) {
  require are_lowest(plan, lowest)
  claim if may_round_down(plan) { fits(plan.shot.farm, squared_ms(plan.shot, lowest)) }
  claim every other: List<Square> {
    if are_for(plan, other) and are_allowed(plan.shot, other) {
      fits(plan.shot.farm, squared_ms(plan.shot, lowest))
    }
  }

  if may_round_down(plan) { fewer_leave_room(counts_of(lowest), plan.counts) }
  prove every other: List<Square> {
    if are_for(plan, other) and are_allowed(plan.shot, other) {
      squared_ms(plan.shot, lowest) <= squared_ms(plan.shot, other)
    }
  } by {
    if are_for(plan, other) and are_allowed(plan.shot, other) {
      fewer_leave_room(counts_of(lowest), counts_of(other))
    }
  }
}

proof fn the_first_cleanest_cannot_rise(
  plan: Plan,
  higher: [Square],
  choice: [Square],
  tried: [List<Square>],
) {
  require are_a_choice(plan, choice), higher.size == choice.size
  require every i, square in choice {
    if square.root < min(square.nearest(), most_root(square.pass)) {
      higher[i] == Square { ..square, root: square.root + 1 }
    }
  }

  require every other: List<Square> {
    if is_mix(other, higher, choice) and other != choice { tried.has(other) }
  }

  require every other in tried {
    if are_a_choice(plan, other) { noise(choice) < noise(other) }
  }

  claim none_can_rise(plan.shot, choice)

  spec spare_ms = plan.shot.farm.allowance_ms() - squared_ms(plan.shot, choice)
  prove every i, square in choice { not can_rise(square, spare_ms) } by {
    if can_rise(square, spare_ms) {
      risen = replaced(choice, i, higher[i])
      prove are_a_choice(plan, risen), is_mix(risen, higher, choice), risen != choice
      lower_roots_are_fewer(choice, risen)
      raising_adds_no_noise(counts_of(choice), counts_of(risen))
    }
  }
}

spec fn replaced(layers: [Square], index: Size, square: Square) -> List<Square> {
  var changed = layers.list()
  changed[index] = square
  changed
}

proof fn adding_a_layer_keeps_the_order(
  first: [Square],
  other_last: Square,
  found: [List<Square>],
  longer: [List<Square>],
) {
  require first.size > 0

  spec last = first.size - 1

  require favor(first[..last], found), every mix in found { mix.size == last }
  require longer.size == 2 * found.size
  require every at, mix in found {
    longer[at] == mix + [first[last]] and longer[found.size + at] == mix + [other_last]
  }

  claim favor(first, longer)

  prove every at, mix in longer {
    every other: List<Square> {
      if is_mix(other, first, mix) {
        any earlier in 0..at + 1 { longer[earlier] == other }
      }
    }
  } by {
    from = if at < found.size { at } else { at - found.size }
    if is_mix(other, first, mix) { prove is_mix(other[..last], first[..last], found[from]) }
  }
}
