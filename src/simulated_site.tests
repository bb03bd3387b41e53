// Made-up people comment, reply and change their nicknames, and the old Python writes their
// records. The site remembers what each reply really answered, to judge what's recovered.
// simulated_decisions.tests goes on to settle the same sites' replies.
import random
import ./archive { Archive }
import ./comments { Comment }
import ./made_up { Fragment, minute, text_of }
import ./nicknames { Change, Nicknames }
import ./old_site { OldSite }
import ./parents { Doubt, Parent }
import ./trees

pub type Author = u1 | u2 | u3

pub table Nickname | text: Str {
  ordinary         | "甲"
  wide             | "阿Ｑ"
  narrow           | "阿Q"
}

pub type Answer = Int where 1 <= it <= 2

pub type Step =
  | rename(Author, Nickname)
  | post(Author, Answer, List<Fragment>)
  | repeat(author: Author, target: u8)
  | reply(author: Author, target: u8, page: u8, words: List<Fragment>, is_mobile: Bool)

pub data Truth { parent: Size, nickname: Text, words: Text, is_mobile: Bool }

pub data Post {
  comment: Comment,
  shown_with: List<Text>,
  truth: Truth?,
  possible_parents: List<Size>,
}

type Site { now: Moment, posts: List<Post> = [], changes: List<Change> = [] }

fn Site.new() -> Site {
  var site = Site { now: minute(0) }
  for author in Author.all { site.apply(:rename(author, :ordinary)) }
  site.apply(:post(:u1, 1, [:word]))
  site
}

fn Site.apply(edit self, step: Step, delay: Duration = 1m) {
  @now += delay
  match step {
    :rename(author, nickname) => {
      @changes.push(Change { author: author.name, since: @now, nickname: nickname.text })
      for edit post in @posts {
        if post.comment.author == author.name { post.shown_with.push(nickname.text) }
      }
    }
    :post(author, answer, words) => @add(author, answer, "说" + text_of(words), none)
    :repeat(author, target) => {
      post = @posts[Int(target) % @posts.size]
      @add(author, post.comment.answer, post.comment.text, post.truth)
    }
    :reply(author, target, page, words, is_mobile) => {
      parent_at = Int(target) % @posts.size
      parent = @posts[parent_at]
      nickname = parent.shown_with[Int(page) % parent.shown_with.size]
      truth = Truth { parent: parent_at, nickname, words: text_of(words), is_mobile }
      text = OldSite.write(nickname, parent.comment.text, truth.words, is_mobile)
      @add(author, parent.comment.answer, text, truth)
    }
  }
}

fn Site.add(edit self, author: Author, answer: Int, text: Str, truth: Truth?) {
  latest = @changes.last_where(change => change.author == author.name)
    else panic("everyone starts with a nickname")
  comment = Comment { id: @posts.size, answer, author: author.name, posted: @now, text }
  possible_parents = if truth is some(real) {
    @possible_parents(comment, real.is_mobile)
  } else {
    []
  }

  @posts.push(Post { comment, shown_with: [latest.nickname], truth, possible_parents })
}

// The posts so far from which the old writer could have made this reply, in either width.
fn Site.possible_parents(self, reply: Comment, is_mobile: Bool) -> List<Size> {
  var possible = List<Size>()
  for at, post in @posts {
    if post.comment.answer != reply.answer { continue }
    for nickname in post.shown_with {
      if could_write(reply, nickname, post.comment, is_mobile) { possible.push_unique(at) }
    }
  }

  possible
}

pub fn could_write(reply: Comment, nickname: Str, parent: Comment, is_mobile: Bool) -> Bool {
  pasted = OldSite.write(nickname, parent.text, "", is_mobile)
  start = reply.text.first_chars(pasted.char_count())
  if is_mobile { return start == pasted }
  narrowed(start) == narrowed(pasted) and start.ends_with("」")
}

pub fn narrowed(text: Str) -> Text {
  text.replace("！", "!").replace("：", ":").replace("Ｑ", "Q").replace("\u{3000}", " ")
}

test "a reply gets its real parent and words, unless another comment could have made it" (
  steps: List<Step>,
) {
  set_time_limit(120s)
  var site = Site()
  for step in steps { site.apply(step) }
  archive = Archive(site.posts.map(post => post.comment))
  nicknames = Nicknames(site.changes)

  for at, post in site.posts {
    recovered = parents.recover(archive, nicknames, at)
    expect (recovered is none) == (post.truth is none)
    (some(reply), some(truth)) = (recovered, post.truth) else continue

    possible = post.possible_parents
    expect possible.has(truth.parent)
    if possible.size == 1 {
      expect reply.parent == :found(truth.parent)
      expect reply.reading?.words == truth.words
    } else {
      expect reply.parent is :uncertain(:tie, candidates) and candidates.sorted() == possible
      expect reply.reading is some(cut) and cut.words.ends_with(truth.words)
    }
  }
}

// The id and depth of each post below `parent`, in reading order.
fn Site.outline(self, answer: Int, parent: Size?, depth: Int) -> List<(Int, Int)> {
  var outline = List<(Int, Int)>()
  for at, post in @posts {
    parent_in_tree = if post.possible_parents is [only] { some(only) } else { none }
    if post.comment.answer != answer or parent_in_tree != parent { continue }
    outline.push((post.comment.id, depth))
    outline.append(@outline(answer, at, depth + 1))
  }

  outline
}

test "the trees have every comment once, below its parent, however the files are ordered" (
  steps: List<Step>,
  seed: u32,
) {
  set_time_limit(120s)
  var site = Site()
  for step in steps { site.apply(step) }

  var rng = random.new(seed), export = site.posts.map(post => post.comment)
  rng.shuffle(edit export)
  rng.shuffle(edit site.changes)
  nodes = trees.rebuild(Archive(export), Nicknames(site.changes))
  expect nodes.size == export.size
  expect nodes.map(node => (export[node.at].id, Int(node.depth)))
    == site.outline(1, none, 0) + site.outline(2, none, 0)
}

// A step that may happen at the same moment as the one before, and may be missing from the files.
pub data Event { step: Step, is_simultaneous: Bool, is_lost: Bool }
pub type Events = List<Event> where it.size <= 40

// What's left of a site. The ids are shuffled too, so that they say nothing about time.
pub data Export {
  posts: List<Post>,
  rows: List<Change>,
  ids: List<Int>,
  authors_with_gaps: Set<Text>,
}

pub fn Export.new(events: [Event], seed: u32) -> Export {
  var site = Site()
  var rows = copy site.changes
  var posts = copy site.posts
  var authors_with_gaps = Set<Text>()
  for event in events {
    site.apply(event.step, if event.is_simultaneous { 0s } else { 1m })
    if event.step is :rename(author, _) {
      if event.is_lost {
        authors_with_gaps.add(author.name)
      } else {
        rows.push(site.changes[site.changes.size - 1])
      }
    } else if not event.is_lost {
      posts.push(site.posts[site.posts.size - 1])
    }
  }

  var rng = random.new(seed), ids = List.filled_by(posts.size, at => at)
  rng.shuffle(edit posts)
  rng.shuffle(edit rows)
  rng.shuffle(edit ids)
  Export { posts, rows, ids, authors_with_gaps }
}

// The nicknames that the table gives an author from `start` to `end`: those that they took in that
// time, and the last that they took before it.
pub fn Export.nicknames_of(self, author: Str, start: Moment, end: Moment) -> List<Text> {
  own = @rows.filter(row => row.author == author)
  from = own.map(row => row.since).filter(since => since < start).max() else start
  own.filter(row => from <= row.since <= end).map(row => row.nickname)
}

// What the files show about a post's parent, found by asking the old writer about every other post.
pub fn Export.expected_parent(self, reply_at: Size) -> Parent? {
  reply = @posts[reply_at].comment
  truth = try @posts[reply_at].truth
  var quoted = List<Size>(), named = List<Size>()
  for at, post in @posts {
    other = post.comment
    if at == reply_at or other.answer != reply.answer or other.posted > reply.posted { continue }
    if not could_write(reply, truth.nickname, other, truth.is_mobile) { continue }
    quoted.push(at)
    nicknames = @nicknames_of(other.author, other.posted, reply.posted)
    if nicknames.any(nickname => narrowed(nickname) == narrowed(truth.nickname)) { named.push(at) }
  }

  if named is [only] {
    is_earlier = @posts[only].comment.posted < reply.posted
    return if is_earlier { :found(only) } else { :uncertain(:same_time, [only]) }
  }

  if named.size > 1 { return :uncertain(:tie, named) }
  if quoted.is_empty() { :uncertain(:no_match, []) } else { :uncertain(:wrong_nickname, quoted) }
}

// The position and depth of each post below `parent`, in reading order.
pub fn Export.outline(self, expected: [Parent?], parent: Size?, depth: Int) -> List<(Int, Int)> {
  var below = List<Size>()
  for at, each in expected {
    parent_in_tree = match each {
      some(:found(above) | :decided(:answered(above), _, _)) => some(above)
      else => none
    }

    if parent_in_tree == parent { below.push(at) }
  }

  below.sort_by(at => (@posts[at].comment.answer, @posts[at].comment.posted, @ids[at]))
  below.flat_map(at => [(Int(at), depth)] + @outline(expected, at, depth + 1))
}

pub fn Export.comments(self) -> List<Comment> {
  List.filled_by(@posts.size, at => Comment { ..@posts[at].comment, id: @ids[at] })
}

// Checks all that's recovered from an export, and returns the doubts that came up.
fn Export.check(self) -> List<Doubt> {
  comments = @comments()
  nodes = trees.rebuild(Archive(comments), Nicknames(@rows))
  expected = List.filled_by(@posts.size, at => @expected_parent(at))
  expect nodes.map(node => (Int(node.at), Int(node.depth))) == @outline(expected, none, 0)

  var doubts = List<Doubt>()
  for node in nodes {
    expect (node.reply is none) == (expected[node.at] is none)
    (some(reply), some(truth)) = (node.reply, @posts[node.at].truth) else continue
    words = node.words(comments)
    expect node.pasted() + words == comments[node.at].text
    var suspects = List<Size>()
    match reply.parent {
      :found(at) => {
        expect expected[node.at] == :found(at)
        suspects = [at]
      }
      :uncertain(doubt, candidates) => {
        suspects = candidates.sorted()
        expect expected[node.at] == :uncertain(doubt, suspects)
        doubts.push(doubt)
      }
      :decided(_, _, _) => panic("nothing was decided")
    }

    // The rest is judged by what really happened, and not by what the files show.
    if suspects.is_empty() { expect words.ends_with(truth.words) }
    real = @posts.find_where(post => post.comment.id == truth.parent) else continue
    expect suspects.has(real) or @authors_with_gaps.has(comments[real].author)
    if suspects == [real] { expect words == truth.words }
    if suspects.has(real) { expect words.ends_with(truth.words) }
  }

  doubts
}

test "lost comments, lost nicknames and equal times give just the doubts that they should" (
  events: Events,
  seed: u32,
) {
  set_time_limit(120s)
  _ = Export(events, seed).check()
}

fn random_event(edit rng: random.Rng) -> Event {
  author = Author.all[rng.below(Author.all.size)]
  words = List.filled_by(rng.below(4), _ => Fragment.all[rng.below(Fragment.all.size)])
  target = u8(rng.below(256))
  step: Step = match rng.below(8) {
    0 | 1 => :rename(author, Nickname.all[rng.below(Nickname.all.size)])
    2 => :post(author, 1 + rng.below(2), words)
    3 => :repeat(author, target)
    else => :reply(author, target, u8(rng.below(256)), words, rng.below(2) == 0)
  }

  Event { step, is_simultaneous: rng.below(2) == 0, is_lost: rng.below(4) == 0 }
}

// What's left of a hundred sites that each had 25 random events.
pub fn busy_exports(edit rng: random.Rng) -> List<Export> {
  List.filled_by(100, seed => Export(List.filled_by(25, _ => random_event(edit rng)), u32(seed)))
}

// Generated inputs might stop reaching a doubt, and nobody would notice.
test "busy sites with losses reach every kind of doubt, many times" {
  set_time_limit(120s)
  var rng = random.new(1)
  doubts = busy_exports(edit rng).flat_map(export => export.check())
  for doubt in Doubt.all { expect doubts.count(each => each == doubt) >= 20 }
}
