// The command line, the input files and the exit codes.
import cli
import io
import system
import ./archive { Archive }
import ./comments
import ./comparison
import ./decisions { Instruction }
import ./decisions_file
import ./json_lines
import ./nickname_table
import ./nicknames { Nicknames }
import ./outline
import ./refusals { InvalidRow, Refused }
import ./rules
import ./trees
import ./worksheet

// Finds what each quoted reply was answering.
type Command =
  | trees(comments: cli.File, nicknames: cli.File, TreeOptions)    // print the conversation trees
  | doubts(comments: cli.File, nicknames: cli.File, DoubtOptions)  // print a worksheet of doubts
  | compare(comments: cli.File, nicknames: cli.File)               // compare with the old reader

data TreeOptions {
  json: Bool,            // print a line of JSON for each comment
  decisions: cli.File?,  // settle replies as this CSV file says
}

data DoubtOptions {
  decisions: cli.File?,  // carry over the decisions in this CSV file
}

Command is cli.Cli

type Failure { messages: List<LogLine> }

fn Failure.new(take message: LogLine) -> Failure { Failure { messages: [message] } }

fn read_text(file: cli.File) -> Text {
  io.read_text(file.path()) catch e { fail Failure("{e}") }
}

fn read_archive(file: cli.File) -> Archive {
  claim if succeeds {
    any comments.parse(_) returned parsed { result.comments == parsed }
  }

  text = read_text(file)
  Archive(comments.parse(text) catch e { fail Failure("{file}: {e}") })
}

fn read_nicknames(file: cli.File) -> Nicknames {
  text = read_text(file)
  nickname_table.parse(text) catch e { fail Failure(system.unquoted_line("{file}: {e}")) }
}

fn read_instructions(given: cli.File?, archive: Archive) -> Map<Size, Instruction> {
  claim if succeeds { rules.are_possible(result, archive.comments) }

  file = given else return Map()
  text = read_text(file)
  decisions_file.parse(text, archive.comments) catch e {
    fail match e {
      InvalidRow(damage) => Failure("{file}: {damage}")
      Refused(refused) => Failure { messages: refused.rows.map(row => "{file}: {row}") }
    }
  }
}

fn print(output: Str) {
  claim if succeeds { io.printed() == output.bytes }

  io.with_stdout(add => add(output)) catch e { fail Failure("the output is incomplete: {e}") }
}

fn print_trees(
  archive: Archive,
  nicknames: Nicknames,
  instructions: Map<Size, Instruction>,
  options: TreeOptions,
) -> u8 {
  proved require rules.are_possible(instructions, archive.comments)

  // What's printed is the text that the renderers' claims are about, and nothing else.
  spec rebuilt = trees.rebuild(archive, nicknames, instructions)
  claim if succeeds and options.json {
    io.printed() == json_lines.render(rebuilt, archive.comments).bytes
  }

  claim if succeeds and not options.json {
    io.printed() == outline.render(rebuilt, archive.comments, nicknames).bytes
  }

  nodes = trees.rebuild(archive, nicknames, instructions)
  if options.json {
    print(json_lines.render(nodes, archive.comments))
  } else {
    print(outline.render(nodes, archive.comments, nicknames))
  }

  0
}

fn print_doubts(
  archive: Archive,
  nicknames: Nicknames,
  instructions: Map<Size, Instruction>,
) -> u8 {
  proved require rules.are_possible(instructions, archive.comments)
  spec rebuilt = trees.rebuild(archive, nicknames, instructions)
  claim if succeeds {
    io.printed() == worksheet.render(rebuilt, archive.comments).bytes
  }

  print(worksheet.render(trees.rebuild(archive, nicknames, instructions), archive.comments))
  0
}

fn print_comparison(archive: Archive, nicknames: Nicknames) -> u8 {
  disagreements = comparison.compare(archive, nicknames)
  print(comparison.render(disagreements, archive.comments.size))
  if disagreements.is_empty() { 0 } else { 1 }
}

fn run(command: Command) -> u8 {
  match command {
    :trees(export, table, options) => {
      archive = read_archive(export)
      nicknames = read_nicknames(table)
      print_trees(archive, nicknames, read_instructions(options.decisions, archive), options)
    }
    :doubts(export, table, options) => {
      archive = read_archive(export)
      nicknames = read_nicknames(table)
      print_doubts(archive, nicknames, read_instructions(options.decisions, archive))
    }
    :compare(export, table) => print_comparison(read_archive(export), read_nicknames(table))
  }
}

fn main() -> u8 {
  command = cli.read<Command>("rethread", reject_repeats: true) catch e { return cli.report(e) }
  run(command) catch failure {
    for message in failure.messages { Log.line("rethread: {message}") }
    2
  }
}
