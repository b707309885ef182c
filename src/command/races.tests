// Two commands that run at once.
import server/scenarios { check_concurrent }
import ../main { output, with_cave }

table Concurrent | arguments: Str {
  fill           | "fill cave 40,0 60,30"
  carve          | "carve cave 45,5 55,50"
  ray            | "ray cave 50,99 50,0"
  outline        | "outline cave 0,0 99,99"
  check          | "check cave"
}

table Rival      | arguments: Str {
  stamp_original | "carve cave 45,5 55,50"
  stamp_copy     | "carve spare 45,5 55,50"
  make_level     | "new spare"
  copy_another   | "copy other spare"
  copy_the_copy  | "copy spare cave"
}

test "two commands at once act as if one ran after the other" with scenarios {
  set_time_limit(120s)
  (first, second) = (each(Concurrent.all), each(Concurrent.all))
  with_cave(() => check_concurrent(first.arguments, second.arguments, reads: [
    "info cave",
    "ray cave 50,99 50,0",
  ]))
}

test "a copy and another command at once act as if one ran after the other" with scenarios {
  set_time_limit(120s)
  (copying, rival) = ("copy cave spare", each(Rival.all).arguments)
  (first, second) = each((copying, rival), (rival, copying))
  with_cave(() => {
    expect output("new other") == "" and output("fill other 1,1 2,2") == ""
    check_concurrent(first, second, reads: [
      "check spare",
      "outline spare 0,0 99,99",
      "outline cave 0,0 99,99",
    ])
  })
}

test "two copies that go opposite ways don't wait for each other" with scenarios {
  with_cave(() => {
    expect output("new other") == ""
    check_concurrent("copy cave other", "copy other cave", reads: ["info cave", "info other"])
  })
}
