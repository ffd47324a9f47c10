import random

fn encode(text: Str) -> List<u8> {
  var nesting = Bits(), out = List<u8>()
  for byte in text.bytes {
    if byte == '(' { nesting.add_one() } else { nesting.add_zeros(1) }
  }

  put(edit out, nesting)
  out
}

// Compares every node with what a stack says of it.
fn check_against_a_stack(text: Str) {
  var stack = List<Size>(), nodes = List<Node>(), parents = List<Size?>(), at = 0
  for byte in text.bytes {
    if byte == '(' {
      parents.push(stack.last())
      nodes.push(Node { first: nodes.size, end: nodes.size + 1, depth: stack.size })
      stack.push(nodes.size - 1)
    } else {
      nodes[stack.pop() else panic("the text is balanced")].end = nodes.size
    }
  }

  bytes = encode(text)
  parens = Parens.read(bytes, edit at)
  for number, node in nodes {
    expect parens.node(number) == node
    expect parens.parent(node) == parents[number].map(parent => nodes[parent])
  }
}

test "random forests of many blocks" (seed: u64) {
  var rng = random.new(seed), text = "", depth = 0
  open_percent = 30 + rng.below(40)
  for _ in 0..rng.below(3000) {
    opens = depth == 0 or rng.below(100) < open_percent
    text.add(if opens { "(" } else { ")" })
    depth += if opens { 1 } else { -1 }
  }

  check_against_a_stack(text + ")".repeat(depth))
}

test "deep, wide and flat forests that end around the edges of words and blocks" {
  nodes = each(0, 1, 31, 32, 33, 127, 128, 129, 255, 256, 257, 1024)
  check_against_a_stack("(".repeat(nodes) + ")".repeat(nodes))
  check_against_a_stack("(" + "()".repeat(nodes) + ")")
  check_against_a_stack("()".repeat(nodes))
}

test "unbalanced parentheses are refused" {
  expect encode(
    "()".repeat(each(0, 127, 128)) + each("(", ")", ")(", "(()", "())(")
  ) fails Unbalanced {}
}
