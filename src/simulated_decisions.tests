// A made-up archivist settles the replies of simulated sites, rightly, wrongly and by `latest`. A
// slow model says what should come of that.
import csv
import random
import ./archive { Archive }
import ./decisions { Decision }
import ./decisions_file
import ./escaping { escaped }
import ./nicknames { Nicknames }
import ./old_site { OldSite }
import ./outline
import ./parents { Doubt, Parent }
import ./simulated_site { Events, Export, busy_exports, could_write, narrowed }
import ./trees { Node }
import ./worksheet

// An archivist who leaves some replies alone, gets some right and guesses at the rest.
fn Export.some_decisions(self, edit rng: random.Rng) -> Map<Size, Decision> {
  var decided = Map<Size, Decision>()
  for at, post in @posts {
    truth = post.truth else continue
    if rng.below(3) == 0 { continue }
    is_careful = rng.below(2) == 0
    var choices = List<Decision>()
    for other_at, other in @posts {
      if other.comment.answer == post.comment.answer
          and other.comment.posted < post.comment.posted
          and (other.comment.id == truth.parent or not is_careful) {
        choices.push(:answered(other_at))
      }
    }

    if choices.is_empty() or not is_careful { choices.push(:lost) }
    if not is_careful { choices.push(:plain) }
    decided[at] = choices[rng.below(choices.size)]
  }

  decided
}

// About two replies in three.
fn Export.some_replies(self, edit rng: random.Rng) -> List<Size> {
  var replies = List<Size>()
  for at, post in @posts {
    if post.truth is not none and rng.below(3) > 0 { replies.push(at) }
  }

  replies
}

fn Export.cell_for(self, decision: Decision?) -> Text {
  match decision {
    some(:answered(at)) => "{@ids[at]}"
    some(:lost) => "lost"
    some(:plain) => "plain"
    none => ""
  }
}

// The decisions file, which has a row for every post.
fn Export.file_for(self, decided: Map<Size, Decision>, guessed: [Size]) -> Text {
  var file = "reply,parent\n"
  for at, id in @ids {
    cell: Text = if guessed.has(at) { "latest" } else { @cell_for(decided.get(at)) }
    file.add("{id},{cell}\n")
  }

  file
}

fn Export.trees_with(self, file: Str) -> List<Node> {
  comments = @comments()
  trees.rebuild(Archive(comments), Nicknames(@rows), decisions_file.parse(file, comments))
}

fn Export.expected_candidates(self, reply_at: Size) -> List<Size> {
  match @expected_parent(reply_at) {
    some(:found(at)) => [at]
    some(:uncertain(_, candidates)) => candidates
    else => []
  }
}

// The candidate that could be the parent, and that no other such candidate comes after.
fn Export.expected_latest(self, reply_at: Size) -> Size? {
  times = @posts.map(post => post.comment.posted)
  possible = @expected_candidates(reply_at).filter(at => times[at] != times[reply_at])
  for at in possible {
    is_beaten = possible.any(other => {
      times[other] > times[at] or times[other] == times[at] and @ids[other] > @ids[at]
    })

    if not is_beaten { return at }
  }

  none
}

// Checks the words of a decided reply.
fn Export.check_cut(self, reply_at: Size, decision: Decision, words: Str) {
  reply = @posts[reply_at].comment
  truth = @posts[reply_at].truth else panic("only replies are decided")
  if decision is :plain {
    expect words == reply.text
  } else if decision is :answered(at)
      and could_write(reply, truth.nickname, @posts[at].comment, truth.is_mobile) {
    pasted = OldSite.write(truth.nickname, @posts[at].comment.text, "", truth.is_mobile)
    expect reply.text.first_chars(pasted.char_count()) + words == reply.text
    if @posts[at].comment.id == truth.parent { expect words == truth.words }
  } else {
    alone = parents.recover(Archive([reply]), Nicknames([]), 0)
    expect alone?.parent == :uncertain(:no_match, []) and alone?.reading?.words == words
    expect words.ends_with(truth.words)
  }
}

// Checks the outline's line for a reply whose decided parent is at `parent_at`.
fn Export.check_line(self, reply_at: Size, parent_at: Size, words: Str, line: Str) {
  (reply, parent) = (@posts[reply_at].comment, @posts[parent_at].comment)
  truth = @posts[reply_at].truth else panic("only replies are decided")
  nicknames = @nicknames_of(parent.author, parent.posted, reply.posted)
  fits = could_write(reply, truth.nickname, parent, truth.is_mobile)
    and nicknames.any(nickname => narrowed(nickname) == narrowed(truth.nickname))
  expect line.contains("mismatch") == not fits
  expect line.ends_with("): " + escaped(if fits { words } else { reply.text }))
}

// An export, what an archivist decided about it, and its trees without and with those decisions.
data Round { export: Export, decided: Map<Size, Decision>, before: List<Node>, after: List<Node> }

// The replies at the positions in `guessed` get `latest`, and `decided` has what it should come to.
fn Round.new(export: Export, seed: u32, guessed: [Size] = []) -> Round {
  var rng = random.new(seed)
  var decided = export.some_decisions(edit rng)
  for at in guessed {
    _ = decided.swap_remove(at)
    if export.expected_latest(at) is some(latest) { decided[at] = :answered(latest) }
  }

  before = trees.rebuild(Archive(export.comments()), Nicknames(export.rows))
  Round { export, decided, before, after: export.trees_with(export.file_for(decided, guessed)) }
}

// Each post's parent as it was found, but marked with any decision about it.
fn Round.expected_parents(self) -> List<Parent?> {
  var expected: List<Parent?> = List.filled(@export.posts.size, none)
  for node in @before {
    expected[node.at] = match (@decided.get(node.at), node.reply?.parent) {
      (none, finding) => finding
      (some(decision), some(:found(at))) => :decided(decision, none, [at])
      (some(decision), some(:uncertain(doubt, fitting))) => :decided(decision, doubt, fitting)
      else => panic("only undecided replies are decided")
    }
  }

  expected
}

// The doubt that each decided reply had, which is none if its parent had been found.
fn Round.settled_doubts(self) -> List<Doubt?> {
  var settled = List<Doubt?>()
  for parent in @expected_parents() {
    if parent is some(:decided(_, doubt, _)) { settled.push(doubt) }
  }

  settled
}

fn Round.check(self) {
  @check_replies()
  @check_order()
  @check_outline()
  @check_worksheet()
}

// A decided reply is marked and cut as its decision says, and nothing else changes.
fn Round.check_replies(self) {
  (comments, expected) = (@export.comments(), @expected_parents())
  for before in @before {
    after = @after.first_where(node => node.at == before.at) else panic("a comment is missing")
    if @decided.get(after.at) is some(decision) {
      expect after.reply?.parent == expected[after.at]
      expect after.pasted() + after.words(comments) == comments[after.at].text
      @export.check_cut(after.at, decision, after.words(comments))
    } else {
      expect after.reply == before.reply
    }
  }
}

fn Round.check_order(self) {
  expect @after.map(node => (Int(node.at), Int(node.depth)))
    == @export.outline(@expected_parents(), none, 0)
}

fn Round.check_outline(self) {
  comments = @export.comments()
  shown = outline.render(@after, comments, Nicknames(@export.rows))
  lines = shown.lines().filter(line => line.starts_with(" "))
  for index, node in @after {
    if @decided.get(node.at) is some(:answered(at)) {
      @export.check_line(node.at, at, node.words(comments), lines[index])
    }
  }
}

// The worksheet lists the uncertain and decided replies, and giving it back changes nothing.
fn Round.check_worksheet(self) {
  comments = @export.comments()
  var listed = List<Size>()
  for at, parent in @expected_parents() {
    if parent is some(:uncertain(_, _) | :decided(_, _, _)) { listed.push(at) }
  }

  listed.sort_by(at => (comments[at].answer, comments[at].posted, comments[at].id))
  sheet = worksheet.render(@after, comments)
  expect csv.rows(sheet, ',')[1..].map(row => "{row[0]},{row[1]}")
    == listed.map(at => "{comments[at].id},{@export.cell_for(@decided.get(at))}")
  expect @export.trees_with(sheet) == @after
}

test "right or wrong, decisions change just their own replies, and survive the worksheet" (
  events: Events,
  seed: u32,
) {
  set_time_limit(120s)
  Round(Export(events, seed), seed).check()
}

test "decisions on busy sites settle every kind of doubt, and overrule found parents" {
  set_time_limit(120s)
  var rng = random.new(2), settled = List<Doubt?>()
  for seed, export in busy_exports(edit rng) {
    round = Round(export, u32(seed))
    round.check()
    settled.append(round.settled_doubts())
  }

  for doubt in Doubt.all { expect settled.count(each => each == doubt) >= 10 }
  expect settled.count(each => each is none) >= 10
}

test "latest does what the model's most recent candidate would, among other decisions" (
  events: Events,
  seed: u32,
) {
  set_time_limit(120s)
  var rng = random.new(seed)
  export = Export(events, seed)
  Round(export, seed, export.some_replies(edit rng)).check()
}

test "latest on busy sites meets every kind of doubt, and candidates that share a time" {
  set_time_limit(120s)
  var rng = random.new(3), doubts = List<Doubt?>(), passed_over = 0, chosen_by_id = 0
  for seed, export in busy_exports(edit rng) {
    guessed = export.some_replies(edit rng)
    Round(export, u32(seed), guessed).check()

    for at in guessed {
      doubts.push(
        if export.expected_parent(at) is some(:uncertain(doubt, _)) { doubt } else { none }
      )
      latest = export.expected_latest(at) else continue
      times = export.expected_candidates(at).map(each => export.posts[each].comment.posted)
      if times.has(export.posts[at].comment.posted) { passed_over += 1 }
      if times.count(time => time == export.posts[latest].comment.posted) > 1 { chosen_by_id += 1 }
    }
  }

  for doubt in Doubt.all { expect doubts.count(each => each == doubt) >= 10 }
  expect doubts.count(each => each is none) >= 10
  expect passed_over >= 5
  expect chosen_by_id >= 5
}
