import random
import ./plain_outline { plain_search, random_list, random_outline }

// A section's length here is its number of paragraphs.
test "agrees with trying every section, and asks for no length twice" (seed: u64) {
  var rng = random.new(seed)
  plain = random_outline(edit rng)
  bytes = plain.encode()
  lists = List.filled_by(1 + rng.below(2), _ => random_list(edit rng, plain.owners.size))
  least = 1 + rng.below(2 << rng.below(9))
  are_long = plain.sections.map(section => {
    plain.owners.count(owner => section.first <= owner < section.end) >= least
  })

  var lengths = are_long.map(is_long => {
    if rng.below(2) == 0 { Length.unknown } else if is_long { :enough } else { :too_short }
  })

  var asked = Set<Size>()
  widened = widen(Outline.of(bytes), plain_search(plain, lists), edit lengths, number => {
    expect asked.add(number)
    are_long[number]
  })

  expect widened == plain_search(plain, lists, too_short: are_long.map(is_long => not is_long))
}
