import random
import ./model
import ./samples { stamp_command }

fn stamps_in(input: [u8]) -> List<Request> { parse_lines(input).filter(one => one is :stamp(_, _)) }

test "wherever a batch is cut short, each stamp that's read is one that was sent" (seed: u64) {
  var rng = random.new(seed), input = ""
  for stamp in model.random_stamps(edit rng, 3, reach: 500, size: 200) {
    ending = ["\n", "\r\n", " # a note\n", "\npoint 10,10\n"][rng.below(4)]
    input.add(stamp_command(stamp) + ending)
  }

  sent = stamps_in(input)
  expect sent.size == 3
  for size in 0..input.size {
    read = stamps_in(input.bytes[..size]) catch _ {
      expect not input.bytes[..size].ends_with("\n")
      continue
    }

    expect read == sent[..read.size]
  }
}

test "however its lines end, a batch is read whole or is refused at the right line" (seed: u64) {
  var rng = random.new(seed), input = "", sent = List<Request>(), number = 1
  var is_mid_line = false, bad_line: Int? = none
  for x in 0..rng.below(6) {
    request = ["fill {x},0 9,9", "point {x},1", ""][rng.below(3)]
    line = request + ["", " ", "#", " # a note"][rng.below(4)]
    ending = ["\n", "\r\n", "\r", "\r\r\n", "\r \t\n", "\n\r"][rng.below(6)]
    input.add(line + ending)
    if request != "" {
      sent.push(parse_words(request.words().map(word => copy word)))
    }

    if is_mid_line and not line.is_blank() { bad_line = bad_line else number }
    if ending.has('\n') { number += 1 }
    is_mid_line = not ending.ends_with("\n")
  }

  read = parse_lines(input + "\n") catch e {
    expect e.number == bad_line
    return
  }

  expect read == sent
  expect bad_line is none
}
