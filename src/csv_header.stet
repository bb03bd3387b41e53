// The rule for the header of either CSV file: a column that's used appears once, and the others may
// share a name. The library's readers can only refuse every repeated name or none, so each file
// asks here, and words its own refusal.

pub type Column = once(at: Size) | missing | repeated

pub fn locate(name: Str, header: [Text]) -> Column {
  claim match result {
    :once(at) => header.count(each => each == name) == 1 and at < header.size and header[at] == name
    :missing => header.count(each => each == name) == 0
    :repeated => header.count(each => each == name) > 1
  }

  at = header.find(name) else return :missing
  if header.count(each => each == name) > 1 { :repeated } else { :once(at) }
}
