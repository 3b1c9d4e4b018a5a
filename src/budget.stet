// How much work each search may do. None is a time limit, so that a job always gets the same
// answer.
pub data Budget {
  // For the first drafts and the fresh starts together, as `draft.effort` counts it. It's about
  // eight seconds' work.
  drafts: Int = 10_000_000,

  // The drafts get this much for each section if that's more, so that a very large building with
  // an ordinary catalog still has all of its first drafts.
  drafts_per_section: Int = 8000,

  // About half a second's work to look for plans, and as much again to refute them.
  exhaustive: Int = 20_000_000,

  // About half a second's work. A job of up to 10,000 combinations has them all tried regardless.
  closest: Int = 20_000_000,

  // About two seconds' work, counted in ways that are weighed.
  dampers: Int = 60_000_000,
}
