import ./outline_text

fn path(contours: Str, is_quadratic: Bool) -> Text {
  path_of(outline_text.parse("letter a\n{contours}").letters[0], is_quadratic)
}

test path {
  "5,6", false                  => "M5,6Z"
  "0,0 1,2\n3,4 5,6 3,4", false => "M0,0L1,2ZM3,4L5,6L3,4Z"
  "(1,2) 3,4", false            => "M3,4Q1,2 3,4Z"
  "(1,2) 3,4 5,6 (7,8)", false  => "M3,4L5,6C7,8 1,2 3,4Z"
  "(1,2) 3,4 5,6 (7,8)", true   => "M3,4L5,6Q7,8 4,5Q1,2 3,4Z"
  "(5,6)", true                 => "M5,6Q5,6 5,6Z"
  "(0,-3) (-1,0)", true         => "M-0.5,-1.5Q0,-3 -0.5,-1.5Q-1,0 -0.5,-1.5Z"
}

test "a point halfway between the farthest controls is exact" {
  (low, high) = (Int.min_value(), Int.max_value())
  expect path("0,0 ({low},{high}) ({low},{high - 1})", true)
    == "M0,0Q{low},{high} {low},{high - 1}.5Q{low},{high - 1} 0,0Z"
}

test "only a quadratic font may have three controls in a row, or no other points" {
  contour = each("(1,1)", "(1,1) (2,2)", "0,0 (1,1) (2,2) (3,3) 4,4", "(1,1) 0,0 4,4 (2,2) (3,3)")
  expect path("0,0\n{contour}", false) fails Undrawable { name: "a" }
  expect path(contour, true).ends_with("Z")
}

// Reads one contour's path as a browser would, with each point spelled as in outlines.
fn points_in(text: Str) -> List<Text> {
  var spaced = copy text, points = List<Text>()
  for command in ["M", "L", "Q", "C"] { spaced = spaced.replace(command, "/{command} ") }
  for segment in spaced.trim_prefix("/").trim_suffix("Z").split('/') {
    words = segment.words().list()
    expect words.size == match words[0] {
      "Q" => 3
      "C" => 4
      else => 2
    }

    for control in words[1..words.size - 1] { points.push("({control})") }
    points.push(words[words.size - 1])
  }

  points
}

test "a path reads back as its contour, with the points that are implied" {
  (size, is_quadratic) = (each(1..=7), each(false, true))
  for kinds in 0..1 << size {
    is_on = List.filled_by(size, at => (kinds >> at) % 2 == 1)
    words = List.filled_by(size, at => if is_on[at] { "{2 * at},7" } else { "({2 * at},7)" })
    var expected = List<Text>(), is_drawable = true
    for step in 0..size {
      at = ((is_on.find(true) else 0) + step) % size
      before = (at + size - 1) % size
      if not (is_on[before] or is_on[at]) {
        if is_quadratic { expected.push("{before + at},7") }
        is_drawable = is_drawable and (is_quadratic or is_on[(at + 1) % size])
      }

      expected.push(words[at])
    }

    if expected[expected.size - 1].starts_with("(") { expected.push(expected[0]) }
    if is_drawable {
      expect points_in(path(words.join(" "), is_quadratic)) == expected
    } else {
      expect path(words.join(" "), is_quadratic) fails Undrawable { .. }
    }
  }
}
