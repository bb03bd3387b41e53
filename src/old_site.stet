// The site's old Python module, legacy/quoted_reply.py. old_site.py answers the port.
import glue

// What a reader extracts from a record. Only a reply has a nickname and a quotation.
pub data Fields { nickname: Text?, quotation: Text?, is_clipped: Bool, words: Text }

pub port OldSite {
  // Only tests write records, to make up comments just as the site would have stored them.
  write(nickname: Str, parent: Str, words: Str, is_mobile: Bool) readonly -> Text
    fails glue.LibraryError

  split(record: Str) readonly -> Fields
}
