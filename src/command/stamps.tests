// Stamps, points and rays that are given on the command line, and what `info` counts.
import random
import server/scenarios { run_command, write_file }
import ../main { output, refusal, with_cave, with_machine }
import ../model
import ../request { BadRequest }
import ../samples { stamp_command }

test "ground is filled and carved, and points and rays see it" with scenarios {
  with_cave(() => {
    expect output("carve cave 40,10 50,3 60,10") == ""
    expect output("point cave 50,2") == "solid\n"
    expect output("point cave 50,5") == "empty\n"
    expect output("point cave -1,-1") == "empty\n"
    expect output("ray cave 45,50 45,49") == "hit 45,13/2\n"
    expect output("ray cave -9,5 0,5") == "hit 0,5\n"
    expect output("ray cave 45,50 45,51") == "miss\n"
  })
}

test "a square with spare corners has just four lines, and keeps the rule for edges"
    with scenarios {
  with_machine(() => {
    write_file("pit/notes.txt", "Dig here\n")
    expect output("new pit") == "" and output("fill pit 0,0 0,10 10,10 10,10 10,0 5,0") == ""
    expect run_command("batch pit", input: "carve 0,0 5,5\npoint 1,1\ncarve 0,0 9,0 9,9")
      == refusal(2, "line 3: a stamp needs a newline, to show that it wasn't cut short")

    points = "point 0,0\npoint 1,1\npoint 10,5\npoint 5,10\n"
    rays = """
      ray 1,1 2,2
      ray -5,10 -4,10
      ray 20,5 19,5
      ray -1,1 1,-1
      ray 9,11 11,9
      ray -2,1 1,2

      """
    expect output("batch pit", points + rays)
      == "solid\nsolid\nempty\nempty\nhit 1,1\nmiss\nhit 10,5\nhit 0,0\nmiss\nhit 0,5/3\n"
    expect output("info pit")
      == "stamps 1\nlines 4\nheight 4\nrebuilds-kept 0\nrebuilds-discarded 0\npages 2\nfree-pages 0\n"
        + "page-depth 1\n"
    expect output("check pit") == "ok\n"
  })
}

test "a hit is exact at the edge of the range" with scenarios {
  with_cave(() => {
    expect output("fill cave -1000000000,-1000000000 1000000000,-999999999 0,-1") == ""
    expect output("ray cave 7,-1000000000 8,1000000000")
      == "hit 28000000001000000000/3999999999999999999,-3999999997999999985000000000/3999999999999999999\n"
  })
}

test "a request that makes no sense is refused" with scenarios {
  with_cave(() => {
    for position in ["1", "1,", "1,2,3", "1.5,2", "0,1000000001", "-1000000001,0"] {
      expect run_command("point cave {position}") == refusal(2, "{BadRequest.bad_position.message}")
    }

    expect run_command("fill cave 1,1") == refusal(2, "{BadRequest.too_few_corners.message}")
    expect run_command("ray cave 1,1 1,1") == refusal(2, "{BadRequest.not_two_positions.message}")
    expect run_command("fill cave 0,0 1,1 2,2") == refusal(2, "the shape has no area")
    expect run_command("carve cave 0,0 4,4 4,0 0,4")
      == refusal(2, "the corners don't go once around a convex shape")
    expect run_command("dig cave").exit_code == 2
  })
}

test "the command matches the model" (seed: u64) with scenarios {
  var rng = random.new(seed), queries = "", expected = ""
  stamps = model.random_stamps(edit rng, 5, reach: 4, size: 3)
  for x in -4..=4 {
    for y in -4..=4 {
      queries.add("point {x},{y}\n")
      expected.add("{model.ground_at(stamps, model.at(x, y).point())}\n")
    }
  }

  with_machine(() => {
    expect output("new level") == ""
    for stamp in stamps { expect output(stamp_command(stamp, "level")) == "" }
    expect output("batch level", queries) == expected
  })
}

test "info counts what the level has" with scenarios {
  with_cave(() => {
    expect output("info cave")
      == "stamps 1\nlines 4\nheight 4\nrebuilds-kept 0\nrebuilds-discarded 0\npages 2\nfree-pages 0\n"
        + "page-depth 1\n"
    expect output("check cave") == "ok\n"
  })
}
