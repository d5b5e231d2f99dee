import ./helpers { lesson }
import ./target

test "each lesson has its target" {
  (name, length) = each(
    ("shift", 3),
    ("blend", 3),
    ("rotate", 4),
    ("stereo", 4),
    ("unzip", 3),
    ("transpose", 4),
    ("rgba", 4),
  )

  expect target.find(lesson(name), [], 1_000_000) is :shortest(answer) and answer.size == length
}

test "the lessons are listed in order" {
  expect listing().lines().size == 9
  expect listing().starts_with("shift       Clear the ends\nblend       Mix two rows\n")
  expect find("1-shift") is none
}
