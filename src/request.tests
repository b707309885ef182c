import random
import ./model

fn stamps_in(input: [u8]) -> List<Request> { parse_lines(input).filter(one => one is :stamp(_, _)) }

test "wherever a batch is cut short, each stamp that's read is one that was sent" (seed: u64) {
  var rng = random.new(seed), input = ""
  for stamp in model.random_stamps(edit rng, 3, reach: 500, size: 200) {
    verb = if stamp.ground == :solid { "fill" } else { "carve" }
    corners = stamp.corners.map(corner => "{corner.x},{corner.y}").join(" ")
    ending = ["\n", "\r\n", " # a note\n", "\npoint 10,10\n"][rng.below(4)]
    input.add("{verb} {corners}{ending}")
  }

  sent = stamps_in(input)
  expect sent.size == 3
  for size in 0..input.size {
    read = stamps_in(input.bytes[..size]) catch _ {
      expect not input.bytes[..size].ends_with("\n")
      continue
    }

    expect read == sent[..read.size]
  }
}
