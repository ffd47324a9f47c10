import random
import ./outline { Section }
import ./parens { Bits }

// An outline as plain tables, which is built alongside its parentheses.
pub data PlainOutline {
  nesting: Bits = Bits {},
  sections: List<Section> = [],
  parents: List<Size?> = [],
  owners: List<Size> = [],  // each paragraph's section
  stack: List<Size> = [],
}

fn PlainOutline.add_paragraph(edit self) {
  @owners.push(@stack[@stack.size - 1])
  @nesting.open()
  @nesting.close()
}

fn PlainOutline.open_section(edit self) {
  @parents.push(@stack.last())
  @stack.push(@sections.size)
  @sections.push(Section { open: @nesting.size, first: @owners.size, end: @owners.size + 1 })
  @nesting.open()
  @add_paragraph()
}

fn PlainOutline.close_section(edit self) {
  number = @stack.pop() else return
  @sections[number].end = @owners.size
  @nesting.close()
}

pub fn random_outline(edit rng: random.Rng) -> PlainOutline {
  var plain = PlainOutline {}
  longest_run = [1, 5, 150][rng.below(3)]
  for _ in 0..rng.below(2000 / (longest_run + 5)) {
    plain.open_section()
    for _ in 0..rng.below(longest_run) { plain.add_paragraph() }
    for _ in 0..rng.below(3) { plain.close_section() }
  }

  while not plain.stack.is_empty() { plain.close_section() }
  plain
}
