// The command as a whole: the sample, the command line, and input that can't be read. Each other
// subject has its own .tests file, and they share the helpers in made_up.tests and commands.tests.
import server/scenarios { CommandResult, run_command, write_file }
import ./commands { refusal, run_deciding, with_files, with_thread }
import ./made_up { reply_at, said, three_ties }

const sample_comments: Str = embed "../sample/comments.jsonl"
const sample_nicknames: Str = embed "../sample/nicknames.csv"

test "the sample's trees" with scenarios {
  expected = """
    answer 101
      #1 明月几时有: 豆腐脑当然是咸的！
        #2 阿Ｑ → #1: 甜的才好吃。
          #3 明月几时有 → #2: 那叫「豆花」，不是一回事。
            #4 阿Ｑ → #3: 明明就是！
        #5 茶叶蛋 → #1: 加辣油，谢谢。
    answer 102
      #6 明月几时有: 同意
      #7 小明: 同意
        #8 茶叶蛋 → #7: 你同意哪一点？
      #9 小明: 同意
      #10 阿Ｑ → uncertain (#7, #9 fit equally well): 回复 小明：「同意」怎么又说一遍？
      #12 明月几时有 → uncertain (no comment fits): 回复 茶叶蛋：「这条后来删了」别删啊……

    """
  with_files(sample_comments, sample_nicknames, () => {
    expect run_command("trees comments nicknames") == CommandResult { stdout: expected }
  })
}

test "an empty export has no trees" with scenarios {
  with_thread([], () => {
    expect run_command("trees comments nicknames") == CommandResult {}
  })
}

test "input that can't be read is refused, and nothing is printed" with scenarios {
  with_files(sample_comments, sample_nicknames, () => {
    expect run_command("trees lost nicknames") == refusal(`"lost": no such file or folder`)
    write_file("bad", `{"id":1}`)
    expect run_command("trees bad nicknames") == refusal(`bad: line 1: "answer": is needed`)
    write_file("bad", "author,since,nickname\nu1,2015-06-01T10:00:00Z,\n")
    expect run_command("trees comments bad")
      == refusal("bad: nickname: can't be empty or hold 「, \" or a line break, on line 2")
    write_file("bad", [0xba, 0xc3])  // This is 好 in GBK.
    expect run_command("trees bad nicknames") == refusal(`"bad": it isn't UTF-8 text`)
  })
}

test "a repeated id is refused by every command, and nothing is printed" with scenarios {
  with_files(sample_comments, sample_nicknames, () => {
    write_file("twice", sample_comments + sample_comments)
    expect run_command("{each("trees", "doubts", "compare")} twice nicknames")
      == refusal("twice: line 12: there's already a comment 1")
  })
}

test "an id can't be used again under another answer" with scenarios {
  thread = [said(1, "u1", 0, "同意"), reply_at(2), said(1, "u3", 3, "又是一号", answer: 2)]
  with_thread(thread, () => {
    expect run_command("compare comments nicknames")
      == refusal("comments: line 3: there's already a comment 1")
  })
}

test "a missing operand is refused" with scenarios {
  with_files(sample_comments, sample_nicknames, () => {
    expect run_command("trees comments").exit_code == 2
  })
}

test "compare takes no decisions" with scenarios {
  with_thread(three_ties, () => {
    refused = run_deciding("compare", "reply,parent\n")
    expect refused.exit_code == 2 and refused.stdout.is_empty()
  })
}

test "a second decisions file is refused, and nothing is printed" with scenarios {
  command = each("trees", "doubts")
  with_thread(three_ties, () => {
    write_file("monday", "reply,parent\n4,1\n")
    write_file("tuesday", "reply,parent\n6,3\n")
    refused = run_command("{command} comments nicknames --decisions monday --decisions=tuesday")
    expect refused.exit_code == 2 and refused.stdout.is_empty()
    expect refused.stderr.contains("--decisions")
  })
}

// A way to name a decisions file, and where on the command line.
data Mention { is_monday: Bool, is_joined: Bool, is_before_operands: Bool }
type Mentions = List<Mention> where it.size <= 4

test "however decisions files are named, one is used and more are refused" (mentions: Mentions)
    with scenarios {
  (command, flags) = each(("trees", ""), ("trees", " --json --json"), ("doubts", ""))
  var before = "", after = ""
  for mention in mentions {
    edit side = if mention.is_before_operands { before } else { after }
    side.add(if mention.is_joined { " --decisions=" } else { " --decisions " })
    side.add(if mention.is_monday { "monday" } else { "tuesday" })
  }

  (monday, tuesday) = ("reply,parent\n4,1\n", "reply,parent\n6,3\n")
  with_thread(three_ties, () => {
    write_file("monday", monday)
    write_file("tuesday", tuesday)
    run = run_command("{command}{before} comments nicknames{after}{flags}")
    if mentions.size > 1 {
      expect run.exit_code == 2 and run.stdout.is_empty() and run.stderr.contains("--decisions")
    } else {
      file = mentions.first().map(only => if only.is_monday { monday } else { tuesday })
      expect run.exit_code == 0
      expect run == run_deciding(command + flags, file else "reply,parent\n")
    }
  })
}
