fn sequence_of(mix: Mix) -> List<Kind> { Plan { lineup: [:ada], mix, inspections: [] }.sequence() }

expect sequence_of([0, 0, 1, 0]) == [:horse]
expect sequence_of([2, 0, 0, 1]) == [:top, :train, :top]
expect sequence_of([2, 2, 0, 0]) == [:top, :boat, :top, :boat]

test "however soon the shift ends, each kind is within two toys of its part of the mix" (mix: Mix) {
  sequence = sequence_of(mix)
  expect Kind.all.all(kind => sequence.count(each => each == kind) == mix[Int(kind)])

  var started = [0; kind_count]
  for at, kind in sequence.first_items(200) {
    started[Int(kind)] += 1
    for index, weight in mix {
      expect (started[index] * sequence.size - weight * (at + 1)).abs() <= 2 * sequence.size
    }
  }
}
