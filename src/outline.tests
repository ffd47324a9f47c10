import random
import ./plain_outline { random_outline }
import ./span { Span }

test "agrees with plain tables" (seed: u64) {
  var rng = random.new(seed)
  plain = random_outline(edit rng)
  bytes = plain.encode()
  outline = Outline.of(bytes)
  expect outline.paragraph_count == plain.owners.size
  for number, section in plain.sections {
    expect outline.parent(section) == plain.parents[number].map(parent => plain.sections[parent])
    expect outline.paragraphs_in(section) == Span {
      start: plain.owners.partition_point(owner => owner < section.first),
      end: plain.owners.partition_point(owner => owner < section.end),
    }
  }

  var end_of_run = 0
  for paragraph, owner in reverse plain.owners {
    if plain.owners.get(paragraph + 1) != owner { end_of_run = paragraph + 1 }
    expect outline.section_of(paragraph) == plain.sections[owner]
    expect outline.end_of_run(paragraph) == end_of_run
  }
}
