// Chooses which toy to start next, from the listed orders or else from the mix.
part of shift

// `order_place` is the place in the list of the order that the toy is for, or none if it's for the
// mix.
data NextToy { kind: Kind, order_place: Size? }

fn Shift.next_toy(self, sequence: [Kind]) -> NextToy {
  // It's for the first listed order that's short, and for the mix only if none is.
  claim is_first_short(
    result.order_place,
    @listed,
    kind => @shelf.count(kind) + unscrapped_toys(@line.posts, @line.finished, kind),
  )
  claim result.kind
    == if result.order_place is some(at) {
      @listed[at].kind
    } else {
      sequence[@started_for_mix % sequence.size]
    }

  var toys = copy @shelf
  for kind in Kind.all { toys.add(kind, @line.unscrapped_count(kind)) }
  if first_short(toys, @listed) is some(at) {
    NextToy { kind: @listed[at].kind, order_place: at }
  } else {
    NextToy { kind: sequence[@started_for_mix % sequence.size], order_place: none }
  }
}

// Two shifts start the same toy next if they've made and scrapped the same kinds, whatever defects
// their other toys have, and whether those turn out good or are returned.
pub proof fn hidden_defects_are_ignored(one: Shift, other: Shift, sequence: [Kind]) {
  require sequence.size > 0
  require one.listed == other.listed and one.shelf == other.shelf
  require one.started_for_mix == other.started_for_mix
  require one.line.posts.map(post => post.toy?.kind) == other.line.posts.map(post => post.toy?.kind)
  require one.line.finished.map(done => (done.toy.kind, done.fate == :scrapped))
    == other.line.finished.map(done => (done.toy.kind, done.fate == :scrapped))

  claim one.next_toy(sequence) == other.next_toy(sequence)

  // The same toys count in both, since the counts can be made from just what they have in common.
  prove every kind: Kind {
    unscrapped_toys(one.line.posts, one.line.finished, kind)
      == unscrapped_toys(other.line.posts, other.line.finished, kind)
  } by {
    prove one.line.posts.count(post => post.toy is some(held) and held.kind == kind)
      == one.line.posts.map(post => post.toy?.kind).count(held => held == kind)
    prove one.line.finished.count(done => done.toy.kind == kind and done.fate != :scrapped)
      == one.line.finished
        .map(done => (done.toy.kind, done.fate == :scrapped))
        .count(seen => seen == (kind, false))
  }
}
