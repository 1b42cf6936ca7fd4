// Each has a time, whether it's on, and the next alert's id.
fn nyse_notices(entered: [(Timestamp, Bool, Int)]) -> Notices {
  var notices = Notices.new()
  for (time, is_on, next_alert) in entered {
    notices.enter(Notice { venue: "NYSE", is_on, time }, next_alert)
  }

  notices
}

test "the latest notice at or before a time counts, in whatever order they were entered" {
  var entered: List<(Timestamp, Bool, Int)> = [(0, true, 1), (20, true, 1), (30, false, 1)]
  entered.swap(0, each(0..3))
  entered.swap(1, each(1..3))
  notices = nyse_notices(entered)
  expect notices.since("NYSE", 0, 1) == 0 and notices.since("NYSE", 19, 1) == 0
  expect notices.since("NYSE", 20, 1) == 20 and notices.since("NYSE", 29, 1) == 20
  expect notices.since("NYSE", 30, 1) is none and notices.since("NYSE", 1 << 59, 1) is none
}

test "a notice covers no earlier time, and no other venue" {
  notices = nyse_notices([(10, true, 1)])
  expect notices.since("NYSE", 9, 1) is none
  expect notices.since(each("NYS", "NYSE.", "ARCA", "Z"), 10, 1) is none
}

test "of two notices for one time, the last that was entered before an alert stands for it" {
  notices = nyse_notices([(10, false, 2), (10, true, 2), (10, false, 4), (10, true, 5)])
  expect [1, 2, 3, 4, 5, 6].filter(id => notices.since("NYSE", 10, id) == 10) == [2, 3, 5, 6]
}

test "an alert looks past the notices that were entered after it" {
  notices = nyse_notices([(10, true, 1), (20, true, 2), (30, false, 3)])
  expect notices.since("NYSE", 40, 1) == 10 and notices.since("NYSE", 40, 2) == 20
  expect notices.since("NYSE", 40, 3) is none
}

test "a repeat isn't kept" {
  expect nyse_notices([(10, true, 1), (20, false, 1), (10, true, 2), (20, false, 3)])
    == nyse_notices([(10, true, 1), (20, false, 1)])
}
