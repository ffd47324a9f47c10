import random
import ./outline { Section }

// An outline as plain tables.
pub data PlainOutline {
  sections: List<Section> = [],
  parents: List<Size?> = [],
  owners: List<Size> = [],  // each paragraph's section
  stack: List<Size> = [],
}

fn PlainOutline.add_paragraph(edit self) { @owners.push(@stack[@stack.size - 1]) }

fn PlainOutline.open_section(edit self) {
  number = @sections.size
  @parents.push(@stack.last())
  @sections.push(Section { first: number, end: number + 1, depth: @stack.size })
  @stack.push(number)
  @add_paragraph()
}

fn PlainOutline.close_section(edit self) {
  number = @stack.pop() else return
  @sections[number].end = @sections.size
}

pub fn PlainOutline.encode(self) -> List<u8> {
  var builder = outline.Builder()
  for run in @owners.chunks_by(owner => owner) {
    builder.add_section(@sections[run[0]].depth, run.size)
  }

  builder.finish()
}

pub fn random_outline(edit rng: random.Rng) -> PlainOutline {
  var plain = PlainOutline {}
  longest_run = [1, 5, 150][rng.below(3)]
  for _ in 0..rng.below(2000 / (longest_run + 5)) {
    plain.open_section()
    for _ in 0..rng.below(longest_run) { plain.add_paragraph() }
    for _ in 0..rng.below(3) { plain.close_section() }
  }

  while not plain.stack.is_empty() { plain.close_section() }
  plain
}

// The sections that have every word and aren't too short, and have no such subsection.
pub fn plain_search(
  plain: PlainOutline,
  lists: [List<Size>],
  too_short: [Bool] = [],
) -> List<Section> {
  would_do = plain.sections.map(section => {
    too_short.get(section.first) != true
      and lists.all(
        list => list.any(paragraph => section.first <= plain.owners[paragraph] < section.end)
      )
  })

  var is_wanted = copy would_do, wanted = List<Section>()
  for number, parent in plain.parents {
    if would_do[number] and parent is some(outer) { is_wanted[outer] = false }
  }

  for number, section in plain.sections {
    if is_wanted[number] { wanted.push(section) }
  }

  wanted
}

pub fn random_list(edit rng: random.Rng, paragraph_count: Size) -> List<Size> {
  one_in = 1 << rng.below(9)
  var paragraphs = List<Size>()
  for paragraph in 0..paragraph_count {
    if rng.below(one_in) == 0 { paragraphs.push(paragraph) }
  }

  paragraphs
}
