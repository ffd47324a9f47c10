import random

fn parse(text: Str) -> Parens? {
  var bits = Bits {}
  for byte in text.bytes {
    if byte == '(' { bits.open() } else { bits.close() }
  }

  Parens.of(bits)
}

// Compares every node with what a stack says of it.
fn check_against_a_stack(text: Str) {
  parens = parse(text) else panic("the text is balanced")
  var stack = List<Size>(), nodes = 0
  for at, byte in text.bytes {
    expect parens.nodes_before(at) == nodes
    if byte == '(' {
      expect parens.parent(at) == stack.last()
      stack.push(at)
      nodes += 1
    } else {
      open = stack.pop() else panic("the text is balanced")
      expect parens.end(open) == at + 1
    }
  }
}

test "random forests of many blocks" (seed: u64) {
  var rng = random.new(seed), text = "", depth = 0
  open_percent = 30 + rng.below(40)
  for _ in 0..rng.below(3000) {
    opens = depth == 0 or rng.below(100) < open_percent
    text.add(if opens { "(" } else { ")" })
    depth += if opens { 1 } else { -1 }
  }

  check_against_a_stack(text + ")".repeat(depth))
}

test "deep, wide and flat forests that end around the edges of words and blocks" {
  nodes = each(0, 1, 31, 32, 33, 127, 128, 129, 255, 256, 257, 1024)
  check_against_a_stack("(".repeat(nodes) + ")".repeat(nodes))
  check_against_a_stack("(" + "()".repeat(nodes) + ")")
  check_against_a_stack("()".repeat(nodes))
}

test "unbalanced parentheses are refused" {
  expect parse("()".repeat(each(0, 127, 128)) + each("(", ")", ")(", "(()", "())(")) is none
  expect Parens.of(Bits { words: [1], size: 66 }) is none
}
