// Made-up people comment, reply and change their nicknames, and the old Python writes their
// records. The site remembers what each reply really answered, to judge what's recovered.
import random
import ./archive { Archive }
import ./comments { Comment }
import ./made_up { Fragment, minute, text_of }
import ./nicknames { Change, Nicknames }
import ./old_site { OldSite }
import ./parents
import ./trees

type Author = u1 | u2 | u3

table Nickname | text: Str {
  plain        | "甲"
  wide         | "阿Ｑ"
  narrow       | "阿Q"
}

type Answer = Int where 1 <= it <= 2

type Step =
  | rename(Author, Nickname)
  | post(Author, Answer, List<Fragment>)
  | repeat(author: Author, target: u8)
  | reply(author: Author, target: u8, page: u8, words: List<Fragment>, is_mobile: Bool)

data Truth { parent: Size, words: Text, is_mobile: Bool }
data Post { comment: Comment, shown_with: List<Text>, truth: Truth?, possible_parents: List<Size> }
type Site { now: Moment, posts: List<Post> = [], changes: List<Change> = [] }

fn Site.new() -> Site {
  var site = Site { now: minute(0) }
  for author in Author.all { site.apply(:rename(author, :plain)) }
  site.apply(:post(:u1, 1, [:word]))
  site
}

fn Site.apply(edit self, step: Step) {
  @now += 1m
  match step {
    :rename(author, nickname) => {
      @changes.push(Change { author: author.name, since: @now, nickname: nickname.text })
      for edit post in @posts {
        if post.comment.author == author.name { post.shown_with.push(nickname.text) }
      }
    }
    :post(author, answer, words) => @add(author, answer, "说" + text_of(words), none)
    :repeat(author, target) => {
      post = @posts[Int(target) % @posts.size]
      @add(author, post.comment.answer, post.comment.text, post.truth)
    }
    :reply(author, target, page, words, is_mobile) => {
      truth = Truth { parent: Int(target) % @posts.size, words: text_of(words), is_mobile }
      parent = @posts[truth.parent]
      nickname = parent.shown_with[Int(page) % parent.shown_with.size]
      text = OldSite.write(nickname, parent.comment.text, truth.words, is_mobile)
      @add(author, parent.comment.answer, text, truth)
    }
  }
}

fn Site.add(edit self, author: Author, answer: Int, text: Str, truth: Truth?) {
  latest = @changes.last_where(change => change.author == author.name)
    else panic("everyone starts with a nickname")
  comment = Comment { id: @posts.size, answer, author: author.name, posted: @now, text }
  possible_parents = if truth is some(real) {
    @possible_parents(comment, real.is_mobile)
  } else {
    []
  }

  @posts.push(Post { comment, shown_with: [latest.nickname], truth, possible_parents })
}

// The posts so far from which the old writer could have made this reply, in either width.
fn Site.possible_parents(self, reply: Comment, is_mobile: Bool) -> List<Size> {
  var possible = List<Size>()
  for at, post in @posts {
    if post.comment.answer != reply.answer { continue }
    for nickname in post.shown_with {
      pasted = OldSite.write(nickname, post.comment.text, "", is_mobile)
      start = reply.text.first_chars(pasted.char_count())
      closing = if is_mobile { `" ` } else { "」" }
      if narrowed(start) == narrowed(pasted) and start.ends_with(closing) {
        possible.push_unique(at)
      }
    }
  }

  possible
}

fn narrowed(text: Str) -> Text {
  text.replace("！", "!").replace("：", ":").replace("Ｑ", "Q").replace("\u{3000}", " ")
}

test "a reply gets its real parent and words, unless another comment could have made it" (
  steps: List<Step>,
) {
  set_time_limit(120s)
  var site = Site()
  for step in steps { site.apply(step) }
  archive = Archive(site.posts.map(post => post.comment))
  nicknames = Nicknames(site.changes)

  for at, post in site.posts {
    recovered = parents.recover(archive, nicknames, at)
    expect (recovered is none) == (post.truth is none)
    (some(reply), some(truth)) = (recovered, post.truth) else continue

    possible = post.possible_parents
    expect possible.has(truth.parent)
    if possible.size == 1 {
      expect reply.parent == :found(truth.parent)
      expect reply.reading.words == truth.words
    } else {
      expect reply.parent is :uncertain(:tie, candidates) and candidates.sorted() == possible
      expect reply.reading.words.ends_with(truth.words)
    }
  }
}

// The id and depth of each post below `parent`, in reading order.
fn Site.outline(self, answer: Int, parent: Size?, depth: Int) -> List<(Int, Int)> {
  var outline = List<(Int, Int)>()
  for at, post in @posts {
    sure_parent = if post.possible_parents is [only] { some(only) } else { none }
    if post.comment.answer != answer or sure_parent != parent { continue }
    outline.push((post.comment.id, depth))
    outline.append(@outline(answer, at, depth + 1))
  }

  outline
}

test "the trees have every comment once, below its parent, however the files are ordered" (
  steps: List<Step>,
  seed: u32,
) {
  set_time_limit(120s)
  var site = Site()
  for step in steps { site.apply(step) }

  var rng = random.new(seed), export = site.posts.map(post => post.comment)
  rng.shuffle(edit export)
  rng.shuffle(edit site.changes)
  nodes = trees.rebuild(Archive(export), Nicknames(site.changes))
  expect nodes.size == export.size
  expect nodes.map(node => (export[node.at].id, Int(node.depth)))
    == site.outline(1, none, 0) + site.outline(2, none, 0)
}
