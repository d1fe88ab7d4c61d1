// Proves that a late log doesn't slow a migration by shrinking its chunks.

part of proved

// However long a comparison waits for the log, the next chunks are as large as if it hadn't had to.
pub fn a_wait_sizes_no_chunk(
  director: Director,
  coverage: Coverage,
  differing: [Key],
  prompt_end: Time,
  late_end: Time,
) -> Bool {
  proved require director.pacer.job_started_at <= prompt_end <= late_end
  claim if succeeds { result }

  var prompt = copy director, late = copy director
  prompt.report_compared(coverage, differing, prompt_end)
  late.report_compared_with_wait(coverage, differing, late_end - prompt_end, late_end)
  late.pacer.chunk_rows(:comparing) == prompt.pacer.chunk_rows(:comparing)
    and late.pacer.chunk_rows(:copying) == prompt.pacer.chunk_rows(:copying)
}

// A caller that doesn't tell of a wait gets all that's claimed of one that tells of none.
pub fn an_untold_wait_counts_as_none(
  director: Director,
  coverage: Coverage,
  differing: [Key],
  now: Time,
) -> ProofOnly<Bool> {
  claim result

  var untold = copy director, told = copy director
  var is_untold_refused = false, is_told_refused = false
  untold.report_compared(coverage, differing, now) catch _ { is_untold_refused = true }
  told.report_compared_with_wait(coverage, differing, 0s, now) catch _ { is_told_refused = true }
  proof_only(is_untold_refused == is_told_refused and identical(untold, told))
}
