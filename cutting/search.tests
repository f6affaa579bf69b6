import random
import ../geometry/shapes { points, rectangle }
import ../tests/samples { houses }
import ./division { Division }

fn search(width: Int, height: Int, roads: [Int], rules: Rules = houses) -> Outcome {
  var rng = random.new(1)
  find_cut(
    Outline.new(rectangle(width, height), roads),
    Rules { ..rules, variation: 0.0 },
    edit rng,
  )
}

fn areas(division: Division) -> List<F64> {
  division.parts.map(part => part.area().round_to(6)).sorted_by(area => area)
}

test "land is cut across its long direction, between whole lots" {
  expect search(60, 20, [0]) is :cut(:across, division) and areas(division) == [400.0, 800.0]
}

test "land is cut the other way if its back would lose the road" {
  expect search(20, 60, [0]) is :cut(:lengthwise, division) and areas(division) == [600.0, 600.0]
}

test "a cut wastes no frontage when there's little of it" {
  expect search(30, 70, [0]) is :cut(:lengthwise, division) and areas(division) == [700.0, 1400.0]
}

test "land that can't be cut says why" {
  expect search(19, 60, [0]) == :blocked(:would_lose_access)
  expect search(30, 30, [0], Rules { ..houses, min_width: 20.0 }) == :blocked(:would_be_too_narrow)
  expect search(25, 30, [0], Rules { ..houses, min_area: 390.0 }) == :blocked(:would_be_too_small)
}

test "a cut that would graze a corner moves along, and doesn't turn" {
  corners = points([(0, 0), (200, 0), (200, 80), (122, 80), (122, 50), (0, 50)])
  var rng = random.new(1)
  land = Outline.new(corners, [0, 1, 2, 3, 4, 5])
  expect find_cut(land, Rules { ..houses, variation: 0.0, min_frontage: 4.0 }, edit rng)
    is :cut(:across, _)
}
