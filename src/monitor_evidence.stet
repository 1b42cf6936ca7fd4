// Has the books keep a trade-through's evidence, and reads it from them.
part of monitor

// Keeps the evidence for an execution that has just been flagged.
fn Monitor.cite(edit self, execution: Execution) {
  claim only_cites(old self, self)
  claim every venue: Code {
    @holds_line(execution, @settings.cutoff, venue) == @can_judge(execution)
  }

  edit venues = @books.get(execution.symbol) else return
  cite_quotes(edit venues, execution, @settings.cutoff)
}

fn Monitor.cite_all(edit self, found: [TradeThrough]) {
  claim only_cites(old self, self)
  claim every each in found {
    every venue: Code {
      @holds_line(each.execution, @settings.cutoff, venue) == @can_judge(each.execution)
    }
  }

  for each in found { @cite(each.execution) }
}

fn cite_quotes(edit venues: Map<Code, Book>, execution: Execution, cutoff: Cutoff) {
  claim every venue: Code, time: Timestamp {
    venues.get(venue)?.at(time) == (old venues).get(venue)?.at(time)
  }

  claim every venue: Code { is_kept_in(venues, execution, cutoff, venue) }
  claim every other: Execution, its_cutoff: Cutoff, venue: Code {
    line_in(venues, other, its_cutoff, venue) == line_in(old venues, other, its_cutoff, venue)
      and if is_kept_in(old venues, other, its_cutoff, venue) {
        is_kept_in(venues, other, its_cutoff, venue)
      }
  }

  for venue, edit book in venues { evidence.cite(execution, cutoff, venue, edit book) }
}

// A page of the evidence for a trade-through. Returns none if it was saved without any.
pub fn Monitor.evidence_lines(
  self,
  found: TradeThrough,
  after: Str,
  limit: Size,
) -> List<evidence.Line>? {
  claim (result is none) == (found.cutoff is none)
  claim if result is some(lines) and found.cutoff is some(cutoff) {
    every line in lines { @line(found.execution, cutoff, line.venue) == line }
  }

  evidence.lines_after(
    found.execution,
    try found.cutoff,
    @books[found.execution.symbol],
    after,
    limit,
  )
}

pub fn Monitor.evidence_summary(
  self,
  found: TradeThrough,
  notices: Notices,
  alert_id: Int,
) -> evidence.Summary? {
  evidence.summarize(
    found.execution,
    try found.cutoff,
    @books[found.execution.symbol],
    notices,
    alert_id,
  )
}
