test "a group is complete only as far as its slowest feed" {
  var progress = Progress.new()
  progress.set_feeds(["a", "b"])
  progress.advance("a", 30)
  expect progress.complete_before == 0

  progress.advance("b", 20)
  progress.advance("b", 10)
  expect progress.complete_before == 20
}

test "feeds can be added and removed" {
  var progress = Progress.new()
  progress.set_feeds(["a", "b"])
  progress.advance("a", 30)
  progress.set_feeds(["a"])
  expect progress.complete_before == 30

  progress.set_feeds(["a", "c"])
  progress.advance("a", 40)
  expect progress.complete_before == 30 and progress.mark("c") == 30
}
