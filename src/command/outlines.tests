// What `outline` prints, and the windows that it refuses.
import server/scenarios { read_file_bytes, run_command }
import ../main { cave_pages, output, refusal, with_cave, with_new_cave }
import ../request { BadRequest }

test "an outline in a batch sees the stamps before it, and none after" with scenarios {
  with_new_cave(() => {
    script = """
      outline 30,-5 45,50
      fill 0,0 100,10
      carve 40,10 50,3 60,10
      point 50,2
      outline 30,-5 45,50
      ray 45,50 45,49

      """
    expect output("batch cave", script) == """
      end
      solid
      piece 30,0 45,0 45,13/2 40,10 30,10
      end
      hit 45,13/2

      """
    expect output("outline cave 150,-10 -10,20")
      == "piece 0,0 100,0 100,10 60,10 50,3 40,10 0,10\nend\n"
  })
}

test "ground is closed along a window's edge, and gives nothing if it only touches" with scenarios {
  with_cave(() => {
    expect output("carve cave 40,10 50,3 60,10") == ""
    script = """
      outline 15,8 20,2 10,2
      outline 0,10 30,20
      outline -5,-5 0,5
      outline 86,-4 106,2 94,13
      outline 45,5 55,20

      """
    expect output("batch cave", script) == """
      piece 10,2 20,2 15,8
      end
      end
      end
      piece 1494/17,0 298/3,0 100,1/5 100,15/2 1070/11,10 1574/17,10
      end
      piece 45,5 330/7,5 45,13/2
      piece 370/7,5 55,5 55,13/2
      end

      """
  })
}

test "an outline has holes and islands, and no seams" with scenarios {
  with_cave(() => {
    script = """
      fill 200,0 220,0 220,20
      fill 200,0 220,20 200,20
      outline 200,0 230,30
      carve 216,5 218,7
      carve 202,2 214,18
      fill 204,4 212,12
      carve 206,6 208,8
      outline 200,0 230,30

      """
    expect output("batch cave", script) == """
      piece 200,0 220,0 220,20 200,20
      end
      piece 200,0 220,0 220,20 200,20
      hole 202,2 202,18 214,18 214,2
      hole 216,5 216,7 218,7 218,5
      piece 204,4 212,4 212,12 204,12
      hole 206,6 206,8 208,8 208,6
      end

      """
  })
}

test "loops that meet at single points are kept apart" with scenarios {
  with_cave(() => {
    script = """
      fill 300,0 304,-4 304,-1
      fill 300,0 304,1 304,4
      outline 299,-9 305,9
      fill 310,0 320,10
      carve 315,0 318,3 315,6 312,3
      outline 309,-9 329,19
      carve 315,6 317,8 313,8
      outline 309,-9 329,19
      carve 313,8 317,8 315,10
      outline 309,-9 329,19

      """
    expect output("batch cave", script) == """
      piece 300,0 304,-4 304,-1
      piece 300,0 304,1 304,4
      end
      piece 310,0 320,0 320,10 310,10
      hole 312,3 315,6 318,3 315,0
      end
      piece 310,0 320,0 320,10 310,10
      hole 312,3 315,6 318,3 315,0
      hole 313,8 317,8 315,6
      end
      piece 310,0 315,0 312,3 315,6 313,8 315,10 310,10
      piece 315,0 320,0 320,10 315,10 317,8 315,6 318,3
      end

      """
  })
}

test "an outline is exact over the whole range" with scenarios {
  with_cave(() => {
    script = """
      fill -1000000000,-1000000000 1000000000,1000000000
      outline -1000000000,-1000000000 1000000000,1000000000
      carve -1000000000,-1000000000 1000000000,-1000000000 1000000000,999999999
      carve -999999999,1000000000 1000000000,-999999997 1000000000,1000000000
      outline -1000000000,-1000000000 1000000000,1000000000

      """
    expect output("batch cave", script) == """
      piece -1000000000,-1000000000 1000000000,-1000000000 1000000000,1000000000 -1000000000,1000000000
      end
      piece -1000000000,-1000000000 9999999993000000000/7999999990000000001,5999999993000000003/7999999990000000001 -999999999,1000000000 -1000000000,1000000000
      end

      """
  })
}

test "a window is refused if a stamp would be" with scenarios {
  with_cave(() => {
    for corners in ["0,0 10,0 5,2 10,10 0,10", "0,0 0,5", "0,0 1,1 2,2", "0,0 1,1000000001"] {
      outcome = run_command("outline cave {corners}")
      expect outcome.exit_code == 2 and outcome == run_command("fill cave {corners}")
    }

    expect run_command("outline cave 1,1") == refusal(2, "{BadRequest.no_window.message}")
    expect run_command("batch cave", input: "outline 0,0 9,9\noutline\n")
      == refusal(2, "line 2: {BadRequest.no_window.message}")
  })
}

test "an outline changes nothing, and needs no newline" with scenarios {
  with_cave(() => {
    before = cave_pages()
    expect output("batch cave", "outline 5,5 20,20") == "piece 5,5 20,5 20,10 5,10\nend\n"
    expect cave_pages() == before and read_file_bytes("cave/journal") is none
  })
}
