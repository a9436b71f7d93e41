fn span(first: Int, last: Int) -> Span { Span { first, last } }

test "a file's name says which batches it has" {
  expect span(3, 12).file_name() == "000003-000012.streaks"
  expect Span.of_file("000003-1000000.streaks") == span(3, 1_000_000)
}

test "other names aren't the store's" {
  name = each("notes", "3-12.streaks", "000002-000001.streaks", "000000-000001.streaks", ".streaks")
  expect Span.of_file(name) is none
}

test "the files that a merged one covers are set apart" {
  expect arrange([span(1, 2), span(3, 3), span(3, 5), span(4, 5), span(6, 6)], marked_batch: 6)
    == Layout { live: [span(1, 2), span(3, 5), span(6, 6)], covered: [span(3, 3), span(4, 5)] }
}

test "a gap is reported" {
  expect arrange([span(2, 2)], 0) fails MissingBatches { span: Span { first: 1, last: 1 } }
  expect arrange([span(1, 2), span(6, 6)], each(0, 6, 9)) fails MissingBatches {
    span: Span { first: 3, last: 5 },
  }
}

test "the files may go past the marker, but can't stop short of it" {
  expect arrange([span(1, 2)], marked_batch: each(0..=2)) succeeds
  expect arrange([span(1, 2)], marked_batch: 4) fails MissingBatches {
    span: Span { first: 3, last: 4 },
  }

  expect arrange([], marked_batch: 1) fails MissingBatches { span: Span { first: 1, last: 1 } }
}

test "a merge spares the old files that outweigh the newer ones" {
  expect count_to_merge([1, 1, 1, 1, 1, 1, 1, 1]) == 0
  expect count_to_merge([8, 1, 1, 1, 1, 1, 1, 1, 1]) == 9
  expect count_to_merge([100, 20, 1, 1, 1, 1, 1, 1, 1]) == 7
  expect count_to_merge([512, 256, 128, 64, 32, 16, 8, 4, 2, 1]) == 3
}

test "a merge takes the newest files, or all of them and a new number if one is covered" {
  live: List<Span> = [span(1, 2), span(3, 3), span(4, 4)]
  tidy = Layout { live, covered: [] }
  expect tidy.plan_merge(each(0, 1)) is none
  expect tidy.plan_merge(2) == MergePlan { sources: live[1..], target: span(3, 4) }

  untidy = Layout { live, covered: [span(2, 2)] }
  expect untidy.plan_merge(each(0..=3))
    == MergePlan { sources: live + [span(2, 2)], target: span(1, 5) }
}
