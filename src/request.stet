// What can be asked of a level, and how requests and answers are written.
import ./level { Level }
import ./plane { Coordinate, Point, Position, Scaled, Weight }
import ./polygons { Loop, Piece }
import ./ray { Ray }
import ./shape { BadShape, Shape }
import ./tree { Ground }

pub type Request = stamp(Shape, Ground) | point(Position) | ray(Ray) | outline(Shape)

pub type Verb = fill | carve | point | ray | outline

pub table BadRequest | message: LogLine {
  unknown_verb       | "a line starts with fill, carve, point, ray or outline"
  bad_position       | "a position is X,Y, with whole numbers from -1000000000 to 1000000000"
  too_few_corners    | "a stamp needs two opposite corners of a box, or three or more of a shape"
  no_window          | "a window needs two opposite corners of a box, or three or more of a shape"
  not_one_position   | "a point needs one position"
  not_two_positions  | "a ray needs two different positions: its start, and one that it passes"
  unfinished_stamp   | "a stamp needs a newline, to show that it wasn't cut short"
  carriage_return    | "a carriage return can only have white space after it on its line"
}

pub fn parse(verb: Verb, words: [Text]) -> Request {
  var positions = List<Position>()
  for word in words {
    positions.push(parse_position(word) else fail BadRequest.bad_position)
  }

  match verb {
    :fill => :stamp(shape_of(positions), :solid)
    :carve => :stamp(shape_of(positions), :empty)
    :point => {
      [position] = positions else fail BadRequest.not_one_position
      :point(position)
    }
    :ray => {
      [origin, target] = positions else fail BadRequest.not_two_positions
      :ray(ray.through(origin, target) else fail BadRequest.not_two_positions)
    }
    :outline => {
      if positions.size < 2 { fail BadRequest.no_window }
      :outline(shape_of(positions))
    }
  }
}

pub data BadLine { number: Int, problem: LogLine }

// Reads a batch's requests, or fails at its first bad line.
pub fn parse_lines(input: [u8]) -> List<Request> {
  newlines = input.count(byte => byte == '\n')
  var requests = List<Request>(), number = 0
  for line in input.split('\n') {
    number += 1
    parsed = parse_line(line, has_newline: number <= newlines) catch e {
      problem = match e {
        BadRequest(bad) => bad.message
        BadShape(bad) => bad.message
      }

      fail BadLine { number, problem }
    }

    if parsed is some(request) { requests.push(request) }
  }

  requests
}

// This is none if the line is blank, or is only a comment.
fn parse_line(line: [u8], has_newline: Bool) -> Request? {
  words = words_in(line)
  if words.is_empty() { return none }
  request = parse_words(words)

  // A pipe ends the same way if its writer dies, and part of a stamp can spell another shape.
  if request is :stamp(_, _) and not has_newline { fail BadRequest.unfinished_stamp }
  request
}

// The words before any #, which starts a comment.
fn words_in(line: [u8]) -> List<Text> {
  // Its writer may have meant what follows as another line, which a comment would swallow.
  if line.cut('\r').1 is some(rest) and not rest.trim().is_empty() {
    fail BadRequest.carriage_return
  }

  line.cut('#').0.words().map(word => word.utf8_lossy())
}

fn parse_words(words: [Text]) -> Request {
  verb = Verb.from_name(words[0]) else fail BadRequest.unknown_verb
  parse(verb, words[1..])
}

fn parse_position(word: Str) -> Position? {
  (x, y) = word.cut(',')
  Position { x: try Coordinate.of(try x.to_int()), y: try Coordinate.of(try (try y).to_int()) }
}

fn shape_of(corners: [Position]) -> Shape {
  match corners {
    [] | [_] => fail BadRequest.too_few_corners
    [first, second] => shape.box(first, second)
    else => shape.polygon(corners)
  }
}

// Adds to `answers` if the request is a query.
pub fn Request.apply(self, take level: Level, edit answers: Text) -> Level {
  match self {
    :stamp(shape, ground) => return level.stamp(shape, ground)
    :point(position) =>
      answers.add(if level.is_solid(position.point()) { "solid\n" } else { "empty\n" })
    :ray(ray) => answers.add(describe_hit(level.first_hit(ray)))
    :outline(window) => answers.add(describe_outline(level.outline(window)))
  }

  level
}

fn describe_hit(hit: Point?) -> Text {
  point = hit else return "miss\n"
  "hit {describe_point(point)}\n"
}

pub fn describe_outline(pieces: [Piece]) -> Text {
  var lines = ""
  for piece in pieces {
    lines.add("piece {describe_loop(piece.outer)}\n")
    for hole in piece.holes { lines.add("hole {describe_loop(hole)}\n") }
  }

  lines + "end\n"
}

fn describe_loop(corners: Loop) -> Text { corners.map(corner => describe_point(corner)).join(" ") }

fn describe_point(point: Point) -> Text {
  "{fraction(point.x, point.weight)},{fraction(point.y, point.weight)}"
}

// In lowest terms, and with no denominator if that's 1.
fn fraction(numerator: Scaled, denominator: Weight) -> Text {
  divisor = Int(numerator % denominator).gcd(denominator)
  if divisor == denominator {
    "{numerator / divisor}"
  } else {
    "{numerator / divisor}/{denominator / divisor}"
  }
}

expect fraction(0, 7) == "0"
expect fraction(-12, 4) == "-3"
expect fraction(-14, 4) == "-7/2"
