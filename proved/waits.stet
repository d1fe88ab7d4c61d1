// Proves that a late log doesn't slow a migration by shrinking its chunks.

part of proved

// However long a comparison waits for the log, the next chunks are as large as if it hadn't had to.
pub fn a_wait_sizes_no_chunk(
  director: Director,
  coverage: Coverage,
  differing: [Key],
  prompt_end: Time,
  late_end: Time,
) -> Bool {
  proved require director.pacer.job_started_at <= prompt_end <= late_end
  claim if succeeds { result }

  var prompt = copy director, late = copy director
  prompt.report_compared(coverage, differing, prompt_end)
  late.report_compared_with_wait(coverage, differing, late_end - prompt_end, late_end)
  late.pacer.chunk_rows(:comparing) == prompt.pacer.chunk_rows(:comparing)
    and late.pacer.chunk_rows(:copying) == prompt.pacer.chunk_rows(:copying)
}
