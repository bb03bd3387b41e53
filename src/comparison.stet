// Compares the fields that the old reader and the new one extract.
import json
import ./archive { Archive }
import ./nicknames { Nicknames }
import ./old_site { Fields, OldSite }
import ./outline
import ./parents { Reply }

pub type Field = nickname | quotation | clipped | words
pub data Disagreement { id: Int, old_fields: Fields, new_fields: Fields }

// Runs both readers on every comment, in the export's order.
pub fn compare(archive: Archive, nicknames: Nicknames) -> List<Disagreement> {
  var disagreements = List<Disagreement>()
  for at, comment in archive.comments {
    old_fields = OldSite.split(comment.text)
    new_fields = fields_of(comment.text, parents.recover(archive, nicknames, at))
    if old_fields != new_fields {
      disagreements.push(Disagreement { id: comment.id, old_fields, new_fields })
    }
  }

  disagreements
}

fn fields_of(stored: Str, recovered: Reply?) -> Fields {
  reading = recovered?.reading
    else return Fields { nickname: none, quotation: none, is_clipped: false, words: stored }

  Fields {
    nickname: reading.nickname,
    quotation: reading.quotation,
    is_clipped: reading.is_clipped,
    words: reading.words,
  }
}

fn differing_fields(a: Fields, b: Fields) -> List<Field> {
  claim result.is_empty() == (a == b)

  var fields = List<Field>()
  if a.nickname != b.nickname { fields.push(:nickname) }
  if a.quotation != b.quotation { fields.push(:quotation) }
  if a.is_clipped != b.is_clipped { fields.push(:clipped) }
  if a.words != b.words { fields.push(:words) }
  fields
}

pub fn render(disagreements: [Disagreement], total: Size) -> Text {
  var output = ""
  for each in disagreements {
    for field in differing_fields(each.old_fields, each.new_fields) {
      output.add("#{each.id} {field.name}\n")
      output.add("  old: {value_of(field, each.old_fields)}\n")
      output.add("  new: {value_of(field, each.new_fields)}\n")
    }
  }

  agreed = total - disagreements.size
  all = total.with_noun("comment", "comments")
  output + "The readers agree on {agreed.with_commas()} of {all}.\n"
}

fn value_of(field: Field, fields: Fields) -> Text {
  match field {
    :nickname => quoted(fields.nickname)
    :quotation => quoted(fields.quotation)
    :clipped => "{fields.is_clipped}"
    :words => quoted(fields.words)
  }
}

fn quoted(value: Text?) -> Text {
  value.map(text => outline.escaped(json.quote(text))) else "none"
}
