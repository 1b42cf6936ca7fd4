// Why a well-formed request was refused. The client gets `ERR` and the case's name.
pub type Refusal =
  | late         // It's stamped before a time that was already declared complete.
  | future       // It's stamped well after the server's own time.
  | conflict     // Another execution has the same time, venue and id.
  | unknown      // No alert has that id.
  | not_yours    // The alert is unassigned, or an analyst asked about another's.
  | closed       // The alert already has its disposition.
  | no_evidence  // The alert was saved by a build that kept none.
