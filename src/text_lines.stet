// A lemma for output that's built a line at a time.

pub proof fn one_more_line(output: [u8], line: [u8]) {
  before = output.parts('\n')

  require before[before.size - 1].is_empty(), not line.has('\n')

  claim (output + line + ['\n']).parts('\n') == before[..before.size - 1] + [line, []]

  ends_in_newline(output)
  parts_join(line, '\n', [])
  if output.size > 0 {
    start = output[..output.size - 1]
    prove output == start + ['\n'] + []
    parts_join(start, '\n', [])
    prove output + line + ['\n'] == start + ['\n'] + (line + ['\n'] + [])
    parts_join(start, '\n', line + ['\n'] + [])
  }
}

proof fn ends_in_newline(output: [u8]) {
  claim if output.parts('\n')[output.parts('\n').size - 1].is_empty() {
    output.size == 0 or output[output.size - 1] == '\n'
  }
}
