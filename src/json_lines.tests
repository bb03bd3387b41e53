import server/scenarios { run_command }
import ./commands { with_thread }
import ./made_up { Fragment, monologue, text_of }

test "JSON has a line for each kind of comment" with scenarios {
  with_thread(monologue(["问", "回复 甲：「问」答", "问", `回复 甲:"问" 再答`]), () => {
    expect run_command("trees comments nicknames --json").stdout.lines() == [
      `{"id":1,"answer":1,"author":"u1","kind":"comment","pasted":"","words":"问"}`,
      `{"id":2,"answer":1,"author":"u1","kind":"reply","parent":1,`
        + `"pasted":"回复 甲：「问」","words":"答"}`,
      `{"id":3,"answer":1,"author":"u1","kind":"comment","pasted":"","words":"问"}`,
      `{"id":4,"answer":1,"author":"u1","kind":"uncertain","doubt":"tie","candidates":[1,3],`
        + `"pasted":"回复 甲:\"问\" ","words":"再答"}`,
    ]
  })
}

test "any words come out of the command as they went in" (start: List<Fragment>, rest: Text)
    with scenarios {
  words = text_of(start) + rest
  thread = monologue(["问", "回复 甲：「问」" + words, `回复 甲:"问" ` + words, "说" + words])
  with_thread(thread, () => {
    lines = run_command("trees comments nicknames --json").stdout
    expect lines.lines().map(line => json.decode<Line>(line).words)
      == ["问", words, words, "说" + words]
  })
}
