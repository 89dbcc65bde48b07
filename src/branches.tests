fn files(dropouts: Str, spans: Str) -> Files {
  Files { dropouts: input.dropouts(dropouts), spans: input.spans(spans) }
}

expect files("1\n2,", "0,9").names().is_empty()
expect files("1,b\n2,😀\n3,b\n4,ｚ", "0,9,B\n0,9,b").names() == ["B", "b", "ｚ", "😀"]

expect files("1,a\n2,c\n3,b", "0,9,a").unmonitored() == "b"
expect files("1,a\n2,c\n3,b", "0,9,a\n0,1").unmonitored() is none

test "a branch has its own dropouts and spans, and the spans without a name" {
  both = files("3,a\n2,A\n1,a\n3,a", "0,1\n4,5,a\n6,7,A\n8,9,quiet")
  branch = both.branch("a") else panic("it has spans")
  expect branch.dropouts == [3000, 1000, 3000]
  expect branch.monitoring.spans.map(span => span.first) == [0, 4000]
  expect both.branch("quiet")?.dropouts.size == 0
}
