// Carries the shortlist's rules, which are about big integers, over to the caller's own numbers.

part of wholefit

spec fn stands_for(answer: Answer<Integer>, entry: Entry) -> Bool {
  answer.squared_distance == entry.squared_distance and answer.counts == values(entry.counts)
}

proof fn equal_by_values(a: [Integer], b: [Integer]) {
  claim if values(a) == values(b) { a == b }

  if values(a) == values(b) {
    prove every i in 0..a.size { a[i] == b[i] } by { a[i].equals_by_value(b[i]) }
  }
}
