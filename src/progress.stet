// How far a group of feeds has got. A feed's mark says that it has sent everything that's stamped
// before that time.
import bytes { Bytes }
import ./market { Timestamp }

pub type Progress {
  pub readonly marks: Map<Text, Timestamp> = Map(),
  pub readonly complete_before: Timestamp = 0,
}
  // The group has got as far as its slowest feed, and it never goes back.
  claim every _, mark in @marks { @complete_before <= mark }
  claim @marks.is_empty() or any _, mark in @marks { @complete_before == mark }
  claim every method { @complete_before >= old @complete_before }

pub Progress is Bytes

pub fn Progress.new() -> Progress { Progress {} }

// These feeds are the only ones. Each has the mark that it had, or else starts where the group was.
pub spec fn has_feeds(before: Progress, after: Progress, feeds: [Text]) -> Bool {
  every feed: Text {
    mark = before.marks.get(feed) else before.complete_before
    after.marks.get(feed) == if feeds.has(feed) { some(mark) } else { none }
  }
}

// A new feed starts where the group is. One that's left out no longer holds the others back.
pub fn Progress.set_feeds(edit self, feeds: [Text]) {
  claim every feed in feeds {
    @marks.get(feed) == ((old @marks).get(feed) else old @complete_before)
  }

  claim every feed, _ in @marks { feeds.has(feed) }
  claim if feeds.is_empty() { @complete_before == old @complete_before }

  var marks = Map<Text, Timestamp>()
  for feed in feeds { marks[feed] = @marks.get(feed) else @complete_before }

  @marks = marks
  @complete_before = slowest(@marks) else @complete_before
}

pub fn Progress.mark(self, feed: Str) -> Timestamp {
  @marks.get(feed) else panic("the feeds are set before any can sign in")
}

// Only this feed's mark has moved, and only forward to `time`.
pub spec fn moves_mark(before: Progress, after: Progress, feed: Str, time: Timestamp) -> Bool {
  before.marks.get(feed) is some(mark)
    and after.marks.get(feed) == max(mark, time)
    and every other: Text {
      other == feed or after.marks.get(other) == before.marks.get(other)
    }
}

// An earlier time than the feed's mark is still true, and changes nothing.
pub fn Progress.advance(edit self, feed: Str, time: Timestamp) {
  claim @marks.get(feed) == max(time, (old self).mark(feed))
  claim every other: Text {
    other == feed or @marks.get(other) == (old @marks).get(other)
  }

  @marks[feed] = max(time, @mark(feed))
  @complete_before = slowest(@marks) else @complete_before
}

fn slowest(marks: Map<Text, Timestamp>) -> Timestamp? { marks.values().min() }
