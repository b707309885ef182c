// Batches: the order of their answers, and the lines that they refuse.
import server/scenarios { run_command }
import ../main { output, refusal, with_cave, with_new_cave }

test "a batch answers each query in turn" with scenarios {
  with_cave(() => {
    script = "point 5,5\r\n\n# Dig a pit.\ncarve 2,2 8,10  # here\npoint 5,5\nray 5,20 5,19"
    expect output("batch cave", script) == "solid\nempty\nhit 5,2\n"
    expect output("point cave 5,5") == "empty\n"
    expect output("batch cave", "") == ""
  })
}

test "a batch with a bad line changes nothing" with scenarios {
  with_cave(() => {
    expect run_command("batch cave", input: "carve 0,0 9,9\n\nfill 0,0 0,5\n")
      == refusal(2, "line 3: the shape has no area")
    expect run_command("batch cave", input: "carve 0,0 9,9\ndig 1,1\n")
      == refusal(2, "line 2: a line starts with fill, carve, point, ray or outline")
    expect run_command("batch cave", input: "point 1,1 2,2\n")
      == refusal(2, "line 1: a point needs one position")
    expect output("point cave 5,5") == "solid\n"
  })
}

test "a line that goes on after a carriage return is a bad line, even in a comment" with scenarios {
  problem = "a carriage return can only have white space after it on its line"
  with_new_cave(() => {
    expect run_command("batch cave", input: "# floor\rfill 0,0 5,5\rpoint 1,1\r")
      == refusal(2, "line 1: {problem}")
    hidden_carve = "fill 0,0 9,9\r\nfill 20,0 25,5 # ledge\rcarve 0,0 2,2\n"
    expect run_command("batch cave", input: hidden_carve) == refusal(2, "line 2: {problem}")
    expect run_command("batch cave", input: "fill 0,0\r5,5\n") == refusal(2, "line 1: {problem}")

    script = "point 1,1\r\npoint 21,1\r\n# floor\r\nfill 0,0 5,5\r \r\npoint 1,1\r"
    expect output("batch cave", script) == "empty\nempty\nsolid\n"
  })
}

test "a stamp isn't made if its editor died while sending it" with scenarios {
  with_cave(() => {
    // The last corner of this square never came, and the rest make a triangle.
    outcome = run_command("batch cave", input: "carve 0,0 9,0 9,9")
    expect output("point cave 8,1") == "solid\n"
    expect outcome
      == refusal(2, "line 1: a stamp needs a newline, to show that it wasn't cut short")
  })
}
