import random

// An outline as plain tables, which is built alongside its parentheses.
type PlainOutline {
  nesting: Bits = Bits {},
  sections: List<Section> = [],
  parents: List<Size?> = [],
  owners: List<Size> = [],  // each paragraph's section
  stack: List<Size> = [],
}

fn PlainOutline.add_paragraph(edit self) {
  @owners.push(@stack[@stack.size - 1])
  @nesting.open()
  @nesting.close()
}

fn PlainOutline.open_section(edit self) {
  @parents.push(@stack.last())
  @stack.push(@sections.size)
  @sections.push(Section { open: @nesting.size, first: @owners.size, end: 0 })
  @nesting.open()
  @add_paragraph()
}

fn PlainOutline.close_section(edit self) {
  number = @stack.pop() else return
  @sections[number].end = @owners.size
  @nesting.close()
}

test "agrees with plain tables" (seed: u64) {
  var rng = random.new(seed), plain = PlainOutline {}
  longest_run = [1, 5, 150][rng.below(3)]
  for _ in 0..rng.below(2000 / (longest_run + 5)) {
    plain.open_section()
    for _ in 0..rng.below(longest_run) { plain.add_paragraph() }
    for _ in 0..rng.below(3) { plain.close_section() }
  }

  while not plain.stack.is_empty() { plain.close_section() }

  outline = try Outline.of(plain.nesting)
  expect outline.paragraph_count() == plain.owners.size
  for number, section in plain.sections {
    expect outline.number(section) == number
    expect outline.parent(section) == plain.parents[number].map(parent => plain.sections[parent])
  }

  var end_of_run = 0
  for paragraph, owner in reverse plain.owners {
    if plain.owners.get(paragraph + 1) != owner { end_of_run = paragraph + 1 }
    expect outline.section_of(paragraph) == plain.sections[owner]
    expect outline.end_of_run(paragraph) == end_of_run
  }
}
