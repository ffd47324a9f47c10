import random
import ./plain_outline { plain_search, random_list, random_outline }

test "a word's paragraphs are certain, and those with all of a phrase's words are possible" {
  term = terms.parse_all([each("a|b c", "b c|a")])[0]
  holders = Map.of_pairs([("a", "xx...."), ("b", "x.xx.."), ("c", "x.x.x.")])
  found = of_term(term, 6, (pattern, edit has_word) => {
    for at, byte in holders[pattern.spelling].bytes { has_word[at] = byte == 'x' }
  })

  expect found == [:certain, :certain, :possible, :absent, :absent, :absent]
}

test "false leads change no result, and no lead is followed twice" (seed: u64) {
  var rng = random.new(seed)
  plain = random_outline(edit rng)
  bytes = plain.encode()
  count = plain.owners.size
  truths = List.filled_by(1 + rng.below(3), _ => random_list(edit rng, count))
  var leads = truths.map(truth => {
    var each = List.filled(count, Lead.absent)
    for paragraph in random_list(edit rng, count) { each[paragraph] = :possible }
    for paragraph in truth {
      each[paragraph] = if rng.below(4) == 0 { :certain } else { :possible }
    }

    each
  })

  var followed = Set<(Size, Size)>()
  sections = smallest_sections(Outline.of(bytes), edit leads, (term, paragraph) => {
    expect followed.add((term, paragraph))
    truths[term].has(paragraph)
  })

  expect sections == plain_search(plain, truths)
}

test "a common phrase is only read beside a rare term" {
  var builder = outline.Builder()
  for number in 0..100 { builder.add_section(min(number, 1), own_paragraphs: 3) }
  bytes = builder.finish()
  var leads: List<Leads> = [List.filled(300, Lead.possible), List.filled(300, Lead.absent)]
  leads[1][152] = :certain

  var followed = List<Size>()
  _ = smallest_sections(Outline.of(bytes), edit leads, (_, paragraph) => {
    followed.push(paragraph)
    paragraph == 151
  })

  expect followed == [150, 151]
}
