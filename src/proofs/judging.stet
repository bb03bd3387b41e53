// Why one round of mending is enough for a decisions file.
part of judging

// Without the rows that a run names, the rest are accepted.
pub proof fn rest_is_accepted(entries: [Entry], comments: [Comment], rest: [Entry]) {
  require comments.all_distinct(comment => comment.id)
  require resolve(entries, comments) fails Refused { rows }
    and rest == entries.filter(entry => not rows.any(row => row.line_number == entry.line_number))
  claim resolve(rest, comments) succeeds

  lines = refused_lines(entries, comments)
  prove rest == entries.filter(entry => not lines.has(entry.line_number))
  none_is_left(entries, lines, comments)
}

proof fn none_is_left(entries: [Entry], deleted: [Int], comments: [Comment]) {
  rest = entries.filter(entry => not deleted.has(entry.line_number))

  require every index, entry in entries {
    if is_refused(entry, entries[..index], comments) { deleted.has(entry.line_number) }
  }

  claim refused_lines(rest, comments).is_empty()

  if not entries.is_empty() { none_is_left(entries[..entries.size - 1], deleted, comments) }
}
