// Carries the shortlist's rules, which are about big integers, over to the caller's own numbers.

part of wholefit

spec fn stands_for(answer: Answer<Integer>, entry: Entry) -> Bool {
  answer.squared_distance == entry.squared_distance and answer.counts == values(entry.counts)
}
