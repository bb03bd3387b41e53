// Made-up people comment, reply and change their nicknames, and the old Python writes their
// records. The site remembers what each reply really answered, to judge what's recovered.
import csv
import random
import ./archive { Archive }
import ./comments { Comment }
import ./decisions { Decision }
import ./decisions_file
import ./escaping { escaped }
import ./made_up { Fragment, minute, text_of }
import ./nicknames { Change, Nicknames }
import ./old_site { OldSite }
import ./outline
import ./parents { Doubt, Parent }
import ./trees { Node }
import ./worksheet

type Author = u1 | u2 | u3

table Nickname | text: Str {
  ordinary     | "甲"
  wide         | "阿Ｑ"
  narrow       | "阿Q"
}

type Answer = Int where 1 <= it <= 2

type Step =
  | rename(Author, Nickname)
  | post(Author, Answer, List<Fragment>)
  | repeat(author: Author, target: u8)
  | reply(author: Author, target: u8, page: u8, words: List<Fragment>, is_mobile: Bool)

data Truth { parent: Size, nickname: Text, words: Text, is_mobile: Bool }
data Post { comment: Comment, shown_with: List<Text>, truth: Truth?, possible_parents: List<Size> }
type Site { now: Moment, posts: List<Post> = [], changes: List<Change> = [] }

fn Site.new() -> Site {
  var site = Site { now: minute(0) }
  for author in Author.all { site.apply(:rename(author, :ordinary)) }
  site.apply(:post(:u1, 1, [:word]))
  site
}

fn Site.apply(edit self, step: Step, delay: Duration = 1m) {
  @now += delay
  match step {
    :rename(author, nickname) => {
      @changes.push(Change { author: author.name, since: @now, nickname: nickname.text })
      for edit post in @posts {
        if post.comment.author == author.name { post.shown_with.push(nickname.text) }
      }
    }
    :post(author, answer, words) => @add(author, answer, "说" + text_of(words), none)
    :repeat(author, target) => {
      post = @posts[Int(target) % @posts.size]
      @add(author, post.comment.answer, post.comment.text, post.truth)
    }
    :reply(author, target, page, words, is_mobile) => {
      parent_at = Int(target) % @posts.size
      parent = @posts[parent_at]
      nickname = parent.shown_with[Int(page) % parent.shown_with.size]
      truth = Truth { parent: parent_at, nickname, words: text_of(words), is_mobile }
      text = OldSite.write(nickname, parent.comment.text, truth.words, is_mobile)
      @add(author, parent.comment.answer, text, truth)
    }
  }
}

fn Site.add(edit self, author: Author, answer: Int, text: Str, truth: Truth?) {
  latest = @changes.last_where(change => change.author == author.name)
    else panic("everyone starts with a nickname")
  comment = Comment { id: @posts.size, answer, author: author.name, posted: @now, text }
  possible_parents = if truth is some(real) {
    @possible_parents(comment, real.is_mobile)
  } else {
    []
  }

  @posts.push(Post { comment, shown_with: [latest.nickname], truth, possible_parents })
}

// The posts so far from which the old writer could have made this reply, in either width.
fn Site.possible_parents(self, reply: Comment, is_mobile: Bool) -> List<Size> {
  var possible = List<Size>()
  for at, post in @posts {
    if post.comment.answer != reply.answer { continue }
    for nickname in post.shown_with {
      if could_write(reply, nickname, post.comment, is_mobile) { possible.push_unique(at) }
    }
  }

  possible
}

fn could_write(reply: Comment, nickname: Str, parent: Comment, is_mobile: Bool) -> Bool {
  pasted = OldSite.write(nickname, parent.text, "", is_mobile)
  start = reply.text.first_chars(pasted.char_count())
  if is_mobile { return start == pasted }
  narrowed(start) == narrowed(pasted) and start.ends_with("」")
}

fn narrowed(text: Str) -> Text {
  text.replace("！", "!").replace("：", ":").replace("Ｑ", "Q").replace("\u{3000}", " ")
}

test "a reply gets its real parent and words, unless another comment could have made it" (
  steps: List<Step>,
) {
  set_time_limit(120s)
  var site = Site()
  for step in steps { site.apply(step) }
  archive = Archive(site.posts.map(post => post.comment))
  nicknames = Nicknames(site.changes)

  for at, post in site.posts {
    recovered = parents.recover(archive, nicknames, at)
    expect (recovered is none) == (post.truth is none)
    (some(reply), some(truth)) = (recovered, post.truth) else continue

    possible = post.possible_parents
    expect possible.has(truth.parent)
    if possible.size == 1 {
      expect reply.parent == :found(truth.parent)
      expect reply.reading?.words == truth.words
    } else {
      expect reply.parent is :uncertain(:tie, candidates) and candidates.sorted() == possible
      expect reply.reading is some(cut) and cut.words.ends_with(truth.words)
    }
  }
}

// The id and depth of each post below `parent`, in reading order.
fn Site.outline(self, answer: Int, parent: Size?, depth: Int) -> List<(Int, Int)> {
  var outline = List<(Int, Int)>()
  for at, post in @posts {
    parent_in_tree = if post.possible_parents is [only] { some(only) } else { none }
    if post.comment.answer != answer or parent_in_tree != parent { continue }
    outline.push((post.comment.id, depth))
    outline.append(@outline(answer, at, depth + 1))
  }

  outline
}

test "the trees have every comment once, below its parent, however the files are ordered" (
  steps: List<Step>,
  seed: u32,
) {
  set_time_limit(120s)
  var site = Site()
  for step in steps { site.apply(step) }

  var rng = random.new(seed), export = site.posts.map(post => post.comment)
  rng.shuffle(edit export)
  rng.shuffle(edit site.changes)
  nodes = trees.rebuild(Archive(export), Nicknames(site.changes))
  expect nodes.size == export.size
  expect nodes.map(node => (export[node.at].id, Int(node.depth)))
    == site.outline(1, none, 0) + site.outline(2, none, 0)
}

// A step that may happen at the same moment as the one before, and may be missing from the files.
data Event { step: Step, is_simultaneous: Bool, is_lost: Bool }
type Events = List<Event> where it.size <= 40

// What's left of a site. The ids are shuffled too, so that they say nothing about time.
data Export { posts: List<Post>, rows: List<Change>, ids: List<Int>, authors_with_gaps: Set<Text> }

fn Export.new(events: [Event], seed: u32) -> Export {
  var site = Site()
  var rows = copy site.changes
  var posts = copy site.posts
  var authors_with_gaps = Set<Text>()
  for event in events {
    site.apply(event.step, if event.is_simultaneous { 0s } else { 1m })
    if event.step is :rename(author, _) {
      if event.is_lost {
        authors_with_gaps.add(author.name)
      } else {
        rows.push(site.changes[site.changes.size - 1])
      }
    } else if not event.is_lost {
      posts.push(site.posts[site.posts.size - 1])
    }
  }

  var rng = random.new(seed), ids = List.filled_by(posts.size, at => at)
  rng.shuffle(edit posts)
  rng.shuffle(edit rows)
  rng.shuffle(edit ids)
  Export { posts, rows, ids, authors_with_gaps }
}

// The nicknames that the table gives an author from `start` to `end`: those that they took in that
// time, and the last that they took before it.
fn Export.nicknames_of(self, author: Str, start: Moment, end: Moment) -> List<Text> {
  own = @rows.filter(row => row.author == author)
  from = own.map(row => row.since).filter(since => since < start).max() else start
  own.filter(row => from <= row.since <= end).map(row => row.nickname)
}

// What the files show about a post's parent, found by asking the old writer about every other post.
fn Export.expected_parent(self, reply_at: Size) -> Parent? {
  reply = @posts[reply_at].comment
  truth = try @posts[reply_at].truth
  var quoted = List<Size>(), named = List<Size>()
  for at, post in @posts {
    other = post.comment
    if at == reply_at or other.answer != reply.answer or other.posted > reply.posted { continue }
    if not could_write(reply, truth.nickname, other, truth.is_mobile) { continue }
    quoted.push(at)
    nicknames = @nicknames_of(other.author, other.posted, reply.posted)
    if nicknames.any(nickname => narrowed(nickname) == narrowed(truth.nickname)) { named.push(at) }
  }

  if named is [only] {
    is_earlier = @posts[only].comment.posted < reply.posted
    return if is_earlier { :found(only) } else { :uncertain(:same_time, [only]) }
  }

  if named.size > 1 { return :uncertain(:tie, named) }
  if quoted.is_empty() { :uncertain(:no_match, []) } else { :uncertain(:wrong_nickname, quoted) }
}

// The position and depth of each post below `parent`, in reading order.
fn Export.outline(self, expected: [Parent?], parent: Size?, depth: Int) -> List<(Int, Int)> {
  var below = List<Size>()
  for at, each in expected {
    parent_in_tree = match each {
      some(:found(above) | :decided(:answered(above), _, _)) => some(above)
      else => none
    }

    if parent_in_tree == parent { below.push(at) }
  }

  below.sort_by(at => (@posts[at].comment.answer, @posts[at].comment.posted, @ids[at]))
  below.flat_map(at => [(Int(at), depth)] + @outline(expected, at, depth + 1))
}

fn Export.comments(self) -> List<Comment> {
  List.filled_by(@posts.size, at => Comment { ..@posts[at].comment, id: @ids[at] })
}

// Checks all that's recovered from an export, and returns the doubts that came up.
fn Export.check(self) -> List<Doubt> {
  comments = @comments()
  nodes = trees.rebuild(Archive(comments), Nicknames(@rows))
  expected = List.filled_by(@posts.size, at => @expected_parent(at))
  expect nodes.map(node => (Int(node.at), Int(node.depth))) == @outline(expected, none, 0)

  var doubts = List<Doubt>()
  for node in nodes {
    expect (node.reply is none) == (expected[node.at] is none)
    (some(reply), some(truth)) = (node.reply, @posts[node.at].truth) else continue
    words = node.words(comments)
    expect node.pasted() + words == comments[node.at].text
    var suspects = List<Size>()
    match reply.parent {
      :found(at) => {
        expect expected[node.at] == :found(at)
        suspects = [at]
      }
      :uncertain(doubt, candidates) => {
        suspects = candidates.sorted()
        expect expected[node.at] == :uncertain(doubt, suspects)
        doubts.push(doubt)
      }
      :decided(_, _, _) => panic("nothing was decided")
    }

    // The rest is judged by what really happened, and not by what the files show.
    if suspects.is_empty() { expect words.ends_with(truth.words) }
    real = @posts.find_where(post => post.comment.id == truth.parent) else continue
    expect suspects.has(real) or @authors_with_gaps.has(comments[real].author)
    if suspects == [real] { expect words == truth.words }
    if suspects.has(real) { expect words.ends_with(truth.words) }
  }

  doubts
}

test "lost comments, lost nicknames and equal times give just the doubts that they should" (
  events: Events,
  seed: u32,
) {
  set_time_limit(120s)
  _ = Export(events, seed).check()
}

fn random_event(edit rng: random.Rng) -> Event {
  author = Author.all[rng.below(Author.all.size)]
  words = List.filled_by(rng.below(4), _ => Fragment.all[rng.below(Fragment.all.size)])
  target = u8(rng.below(256))
  step: Step = match rng.below(8) {
    0 | 1 => :rename(author, Nickname.all[rng.below(Nickname.all.size)])
    2 => :post(author, 1 + rng.below(2), words)
    3 => :repeat(author, target)
    else => :reply(author, target, u8(rng.below(256)), words, rng.below(2) == 0)
  }

  Event { step, is_simultaneous: rng.below(2) == 0, is_lost: rng.below(4) == 0 }
}

// What's left of a hundred sites that each had 25 random events.
fn busy_exports(edit rng: random.Rng) -> List<Export> {
  List.filled_by(100, seed => Export(List.filled_by(25, _ => random_event(edit rng)), u32(seed)))
}

// Generated inputs might stop reaching a doubt, and nobody would notice.
test "busy sites with losses reach every kind of doubt, many times" {
  set_time_limit(120s)
  var rng = random.new(1)
  doubts = busy_exports(edit rng).flat_map(export => export.check())
  for doubt in Doubt.all { expect doubts.count(each => each == doubt) >= 20 }
}

// An archivist who leaves some replies alone, gets some right and guesses at the rest.
fn Export.some_decisions(self, edit rng: random.Rng) -> Map<Size, Decision> {
  var decided = Map<Size, Decision>()
  for at, post in @posts {
    truth = post.truth else continue
    if rng.below(3) == 0 { continue }
    is_careful = rng.below(2) == 0
    var choices = List<Decision>()
    for other_at, other in @posts {
      if other.comment.answer == post.comment.answer
          and other.comment.posted < post.comment.posted
          and (other.comment.id == truth.parent or not is_careful) {
        choices.push(:answered(other_at))
      }
    }

    if choices.is_empty() or not is_careful { choices.push(:lost) }
    if not is_careful { choices.push(:plain) }
    decided[at] = choices[rng.below(choices.size)]
  }

  decided
}

fn Export.cell_for(self, decision: Decision?) -> Text {
  match decision {
    some(:answered(at)) => "{@ids[at]}"
    some(:lost) => "lost"
    some(:plain) => "plain"
    none => ""
  }
}

// The decisions file, which has a row for every post.
fn Export.file_for(self, decided: Map<Size, Decision>, guessed: [Size]) -> Text {
  var file = "reply,parent\n"
  for at, id in @ids {
    cell: Text = if guessed.has(at) { "latest" } else { @cell_for(decided.get(at)) }
    file.add("{id},{cell}\n")
  }

  file
}

fn Export.trees_with(self, file: Str) -> List<Node> {
  comments = @comments()
  trees.rebuild(Archive(comments), Nicknames(@rows), decisions_file.parse(file, comments))
}

fn Export.expected_candidates(self, reply_at: Size) -> List<Size> {
  match @expected_parent(reply_at) {
    some(:found(at)) => [at]
    some(:uncertain(_, candidates)) => candidates
    else => []
  }
}

// The candidate that could be the parent, and that no other such candidate comes after.
fn Export.expected_latest(self, reply_at: Size) -> Size? {
  times = @posts.map(post => post.comment.posted)
  possible = @expected_candidates(reply_at).filter(at => times[at] != times[reply_at])
  for at in possible {
    is_beaten = possible.any(other => {
      times[other] > times[at] or times[other] == times[at] and @ids[other] > @ids[at]
    })

    if not is_beaten { return at }
  }

  none
}

// Checks the words of a decided reply.
fn Export.check_cut(self, reply_at: Size, decision: Decision, words: Str) {
  reply = @posts[reply_at].comment
  truth = @posts[reply_at].truth else panic("only replies are decided")
  if decision is :plain {
    expect words == reply.text
  } else if decision is :answered(at)
      and could_write(reply, truth.nickname, @posts[at].comment, truth.is_mobile) {
    pasted = OldSite.write(truth.nickname, @posts[at].comment.text, "", truth.is_mobile)
    expect reply.text.first_chars(pasted.char_count()) + words == reply.text
    if @posts[at].comment.id == truth.parent { expect words == truth.words }
  } else {
    alone = parents.recover(Archive([reply]), Nicknames([]), 0)
    expect alone?.parent == :uncertain(:no_match, []) and alone?.reading?.words == words
    expect words.ends_with(truth.words)
  }
}

// Checks the outline's line for a reply whose decided parent is at `parent_at`.
fn Export.check_line(self, reply_at: Size, parent_at: Size, words: Str, line: Str) {
  (reply, parent) = (@posts[reply_at].comment, @posts[parent_at].comment)
  truth = @posts[reply_at].truth else panic("only replies are decided")
  nicknames = @nicknames_of(parent.author, parent.posted, reply.posted)
  fits = could_write(reply, truth.nickname, parent, truth.is_mobile)
    and nicknames.any(nickname => narrowed(nickname) == narrowed(truth.nickname))
  expect line.contains("mismatch") == not fits
  expect line.ends_with("): " + escaped(if fits { words } else { reply.text }))
}

// An export, what an archivist decided about it, and its trees without and with those decisions.
data Round { export: Export, decided: Map<Size, Decision>, before: List<Node>, after: List<Node> }

// The replies at the positions in `guessed` get `latest`, and `decided` has what it should come to.
fn Round.new(export: Export, seed: u32, guessed: [Size] = []) -> Round {
  var rng = random.new(seed)
  var decided = export.some_decisions(edit rng)
  for at in guessed {
    _ = decided.swap_remove(at)
    if export.expected_latest(at) is some(latest) { decided[at] = :answered(latest) }
  }

  before = trees.rebuild(Archive(export.comments()), Nicknames(export.rows))
  Round { export, decided, before, after: export.trees_with(export.file_for(decided, guessed)) }
}

// Each post's parent as it was found, but marked with any decision about it.
fn Round.expected_parents(self) -> List<Parent?> {
  var expected: List<Parent?> = List.filled(@export.posts.size, none)
  for node in @before {
    expected[node.at] = match (@decided.get(node.at), node.reply?.parent) {
      (none, finding) => finding
      (some(decision), some(:found(at))) => :decided(decision, none, [at])
      (some(decision), some(:uncertain(doubt, fitting))) => :decided(decision, doubt, fitting)
      else => panic("only undecided replies are decided")
    }
  }

  expected
}

// The doubt that each decided reply had, which is none if its parent had been found.
fn Round.settled_doubts(self) -> List<Doubt?> {
  var settled = List<Doubt?>()
  for parent in @expected_parents() {
    if parent is some(:decided(_, doubt, _)) { settled.push(doubt) }
  }

  settled
}

fn Round.check(self) {
  @check_replies()
  @check_order()
  @check_outline()
  @check_worksheet()
}

// A decided reply is marked and cut as its decision says, and nothing else changes.
fn Round.check_replies(self) {
  (comments, expected) = (@export.comments(), @expected_parents())
  for before in @before {
    after = @after.first_where(node => node.at == before.at) else panic("a comment is missing")
    if @decided.get(after.at) is some(decision) {
      expect after.reply?.parent == expected[after.at]
      expect after.pasted() + after.words(comments) == comments[after.at].text
      @export.check_cut(after.at, decision, after.words(comments))
    } else {
      expect after.reply == before.reply
    }
  }
}

fn Round.check_order(self) {
  expect @after.map(node => (Int(node.at), Int(node.depth)))
    == @export.outline(@expected_parents(), none, 0)
}

fn Round.check_outline(self) {
  comments = @export.comments()
  shown = outline.render(@after, comments, Nicknames(@export.rows))
  lines = shown.lines().filter(line => line.starts_with(" "))
  for index, node in @after {
    if @decided.get(node.at) is some(:answered(at)) {
      @export.check_line(node.at, at, node.words(comments), lines[index])
    }
  }
}

// The worksheet lists the uncertain and decided replies, and giving it back changes nothing.
fn Round.check_worksheet(self) {
  comments = @export.comments()
  var listed = List<Size>()
  for at, parent in @expected_parents() {
    if parent is some(:uncertain(_, _) | :decided(_, _, _)) { listed.push(at) }
  }

  listed.sort_by(at => (comments[at].answer, comments[at].posted, comments[at].id))
  sheet = worksheet.render(@after, comments)
  expect csv.rows(sheet, ',')[1..].map(row => "{row[0]},{row[1]}")
    == listed.map(at => "{comments[at].id},{@export.cell_for(@decided.get(at))}")
  expect @export.trees_with(sheet) == @after
}

test "right or wrong, decisions change just their own replies, and survive the worksheet" (
  events: Events,
  seed: u32,
) {
  set_time_limit(120s)
  Round(Export(events, seed), seed).check()
}

test "decisions on busy sites settle every kind of doubt, and overrule found parents" {
  set_time_limit(120s)
  var rng = random.new(2), settled = List<Doubt?>()
  for seed, export in busy_exports(edit rng) {
    round = Round(export, u32(seed))
    round.check()
    settled.append(round.settled_doubts())
  }

  for doubt in Doubt.all { expect settled.count(each => each == doubt) >= 10 }
  expect settled.count(each => each is none) >= 10
}

// About two replies in three.
fn Export.some_replies(self, edit rng: random.Rng) -> List<Size> {
  var replies = List<Size>()
  for at, post in @posts {
    if post.truth is not none and rng.below(3) > 0 { replies.push(at) }
  }

  replies
}

test "latest does what the model's most recent candidate would, among other decisions" (
  events: Events,
  seed: u32,
) {
  set_time_limit(120s)
  var rng = random.new(seed)
  export = Export(events, seed)
  Round(export, seed, export.some_replies(edit rng)).check()
}

test "latest on busy sites meets every kind of doubt, and candidates that share a time" {
  set_time_limit(120s)
  var rng = random.new(3), doubts = List<Doubt?>(), passed_over = 0, chosen_by_id = 0
  for seed, export in busy_exports(edit rng) {
    guessed = export.some_replies(edit rng)
    Round(export, u32(seed), guessed).check()

    for at in guessed {
      doubts.push(
        if export.expected_parent(at) is some(:uncertain(doubt, _)) { doubt } else { none }
      )
      latest = export.expected_latest(at) else continue
      times = export.expected_candidates(at).map(each => export.posts[each].comment.posted)
      if times.has(export.posts[at].comment.posted) { passed_over += 1 }
      if times.count(time => time == export.posts[latest].comment.posted) > 1 { chosen_by_id += 1 }
    }
  }

  for doubt in Doubt.all { expect doubts.count(each => each == doubt) >= 10 }
  expect doubts.count(each => each is none) >= 10
  expect passed_over >= 5
  expect chosen_by_id >= 5
}
