// Lemmas on the packed code tree.
part of alphabet

proof fn marks_name_one_node(a: Int, b: Int) {
  require a >= root, b >= root
  decreases a
  claim if marks_to(a) == marks_to(b) { a == b }

  if a > root and b > root { marks_name_one_node(a / 2, b / 2) }
}

proof fn way_is_open(alphabet: Alphabet, start: Int, end: Int) {
  require start >= root, root <= end < node_count, alphabet.slots[end] != unused
  decreases end
  claim if marks_to(start).is_prefix_of(marks_to(end)) {
    start <= end and alphabet.slots[start] != unused
  }

  marks_name_one_node(start, end)
  if end > root { way_is_open(alphabet, start, end / 2) }
}

proof fn unused_node_starts_no_letter(alphabet: Alphabet, node: Int) {
  require node >= root
  claim if node >= node_count or alphabet.slots[node] == unused {
    alphabet.starts_no_letter(marks_to(node))
  }

  if node >= node_count or alphabet.slots[node] == unused {
    prove every letter in alphabet.letters {
      not marks_to(node).is_prefix_of(marks_to(letter.node))
    } by {
      way_is_open(alphabet, node, letter.node)
    }
  }
}
