import random
import ./outline { Section }

// An outline as plain tables.
pub data PlainOutline {
  sections: List<Section> = [],
  parents: List<Size?> = [],
  owners: List<Size> = [],  // each paragraph's section
  stack: List<Size> = [],
}

fn PlainOutline.add_paragraph(edit self) { @owners.push(@stack[@stack.size - 1]) }

fn PlainOutline.open_section(edit self) {
  number = @sections.size
  @parents.push(@stack.last())
  @sections.push(Section { first: number, end: number + 1, depth: @stack.size })
  @stack.push(number)
  @add_paragraph()
}

fn PlainOutline.close_section(edit self) {
  number = @stack.pop() else return
  @sections[number].end = @sections.size
}

pub fn PlainOutline.encode(self) -> List<u8> {
  var builder = outline.Builder()
  for run in @owners.chunks_by(owner => owner) {
    builder.add_section(@sections[run[0]].depth, run.size)
  }

  builder.finish()
}

pub fn random_outline(edit rng: random.Rng) -> PlainOutline {
  var plain = PlainOutline {}
  longest_run = [1, 5, 150][rng.below(3)]
  for _ in 0..rng.below(2000 / (longest_run + 5)) {
    plain.open_section()
    for _ in 0..rng.below(longest_run) { plain.add_paragraph() }
    for _ in 0..rng.below(3) { plain.close_section() }
  }

  while not plain.stack.is_empty() { plain.close_section() }
  plain
}
