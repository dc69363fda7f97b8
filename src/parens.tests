import random

fn parse(text: Str) -> Parens? {
  var packed = bits.Packed {}
  for symbol in text.bytes { packed.push(symbol == '(') }
  Parens.of(packed)
}

fn expect_matches_a_stack(text: Str) {
  parens = parse(text) else panic("the text is balanced")
  var opens = List<Size>()
  for at, symbol in text.bytes {
    expect parens.depth(at) == opens.size
    if opens.last() is some(open) {
      expect parens.open_before(at) == open
      expect parens.close_after(at) == parens.partner(open)
    }

    if symbol == '(' {
      opens.push(at)
    } else {
      open = opens.pop() else panic("the text is balanced")
      expect parens.partner(at) == open and parens.partner(open) == at
    }
  }
}

// Makes a balanced string from runs of opens and runs of closes.
fn random_text(pairs: Int, longest_run: Int) -> Text {
  var rng = random.new(pairs), text = "", opened = 0, depth = 0
  while opened < pairs {
    opens = min(rng.below(longest_run + 1), pairs - opened)
    closes = min(rng.below(longest_run + 1), depth + opens)
    text.add("(".repeat(opens) + ")".repeat(closes))
    opened += opens
    depth += opens - closes
  }

  text + ")".repeat(depth)
}

test "a string is accepted exactly if it's balanced" (opens: List<Bool>) {
  text = opens.map(is_open => if is_open { "(" } else { ")" }).join("")
  var rest = copy text
  while rest.contains("()") { rest = rest.replace("()", "") }
  if rest.is_empty() { expect_matches_a_stack(text) } else { expect parse(text) is none }
}

test "searches match a stack, at the edges of words, blocks and groups" {
  expect_matches_a_stack(random_text(each(1, 32, 255, 256, 257, 4096, 4097), each(1, 9, 700)))
}

test "searches match a stack when the tree has three levels" {
  set_time_limit(120s)
  expect_matches_a_stack("({random_text(70_000, each(2, 9000))})")
}

test "searches match a stack in the deepest and the flattest strings" {
  expect_matches_a_stack("(".repeat(9000) + ")".repeat(9000))
  expect_matches_a_stack("(" + "()".repeat(9000) + ")")
}
