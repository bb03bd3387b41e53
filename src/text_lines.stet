// What proofs need to know about output that's built a line at a time.

pub spec fn has_whole_lines(output: [u8]) -> Bool {
  lines = output.parts('\n')
  lines[lines.size - 1].is_empty()
}

pub proof fn one_more_line(output: [u8], line: [u8]) {
  before = output.parts('\n')

  require has_whole_lines(output), not line.has('\n')

  claim (output + line + ['\n']).parts('\n') == before[..before.size - 1] + [line, []]
}
