// Compares the fields that the old reader and the new one extract.
import json
import ./archive { Archive }
import ./escaping { escaped }
import ./nicknames { Nicknames }
import ./old_site { Fields, OldSite }
import ./parents { Reply }
import ./rules

pub type Field = nickname | quotation | clipped | words
pub data Disagreement { id: Int, old_fields: Fields, new_fields: Fields }

// Whether the old reader was given this comment, and it's listed unless the new one agrees.
spec fn is_compared(
  call: CallOf<OldSite.split>,
  listed: [Disagreement],
  archive: Archive,
  nicknames: Nicknames,
  at: Int,
) -> Bool {
  comment = archive.comments.get(at) else return false
  old_fields = call.result else return false
  call.args.record == comment.text and any recovered: Reply? {
    rules.is_recovered(recovered, archive.comments, nicknames, at)
      and (are_fields_of(old_fields, comment.text, recovered) or any each in listed {
        each.id == comment.id
          and each.old_fields == old_fields
          and are_fields_of(each.new_fields, comment.text, recovered)
      })
  }
}

spec fn are_fields_of(fields: Fields, stored: Str, recovered: Reply?) -> Bool {
  reading = recovered?.reading
  fields.nickname == reading?.nickname
    and fields.quotation == reading?.quotation
    and fields.is_clipped == (reading?.is_clipped else false)
    and fields.words == (reading?.words else stored)
}

// Runs both readers on every comment, in the export's order.
pub fn compare(archive: Archive, nicknames: Nicknames) -> List<Disagreement> {
  claim OldSite.split.calls.size == archive.comments.size
  claim every at in 0..archive.comments.size {
    is_compared(OldSite.split.calls[at], result, archive, nicknames, at)
  }

  claim every each in result { each.old_fields != each.new_fields }

  var disagreements = List<Disagreement>()
  for at, comment in archive.comments {
    invariant OldSite.split.calls.size == at

    old_fields = OldSite.split(comment.text)
    recovered = parents.recover(archive, nicknames, at)
    new_fields = fields_of(comment.text, recovered)
    if old_fields != new_fields {
      disagreements.push(Disagreement { id: comment.id, old_fields, new_fields })
    }
  }

  disagreements
}

fn fields_of(stored: Str, recovered: Reply?) -> Fields {
  claim are_fields_of(result, stored, recovered)

  reading = recovered?.reading
    else return Fields { nickname: none, quotation: none, is_clipped: false, words: stored }

  Fields {
    nickname: reading.nickname,
    quotation: reading.quotation,
    is_clipped: reading.is_clipped,
    words: reading.words,
  }
}

fn differing_fields(a: Fields, b: Fields) -> List<Field> {
  claim result.is_empty() == (a == b)
  claim result.has(:nickname) == (a.nickname != b.nickname)
  claim result.has(:quotation) == (a.quotation != b.quotation)
  claim result.has(:clipped) == (a.is_clipped != b.is_clipped)
  claim result.has(:words) == (a.words != b.words)

  var fields = List<Field>()
  if a.nickname != b.nickname { fields.push(:nickname) }
  if a.quotation != b.quotation { fields.push(:quotation) }
  if a.is_clipped != b.is_clipped { fields.push(:clipped) }
  if a.words != b.words { fields.push(:words) }
  fields
}

pub fn render(disagreements: [Disagreement], total: Size) -> Text {
  var output = ""
  for each in disagreements {
    for field in differing_fields(each.old_fields, each.new_fields) {
      output.add("#{each.id} {field.name}\n")
      output.add("  old: {value_of(field, each.old_fields)}\n")
      output.add("  new: {value_of(field, each.new_fields)}\n")
    }
  }

  agreed = total - disagreements.size
  all = total.with_noun("comment", "comments")
  output + "The readers agree on {agreed.with_commas()} of {all}.\n"
}

fn value_of(field: Field, fields: Fields) -> Text {
  match field {
    :nickname => quoted(fields.nickname)
    :quotation => quoted(fields.quotation)
    :clipped => "{fields.is_clipped}"
    :words => quoted(fields.words)
  }
}

fn quoted(value: Text?) -> Text { value.map(text => escaped(json.quote(text))) else "none" }
