const sample = Section { line_number: 1, count: 12, grade: :easy, size: 6, first_seed: 100 }

test "it reads back any section" (
  count: PuzzlesInSection,
  grade: Grade,
  size: Side,
  first_seed: FirstSeed,
) {
  expect parse("{count} {grade.name} {size}x{size} from {first_seed}").sections
    == [Section { line_number: 1, count, grade, size, first_seed }]
}

type Seed = Int where it >= 0

test "it reads back any favorites, if the count has room for them" (
  count: PuzzlesInSection,
  seeds: List<Seed>,
) {
  line = "{count} easy 6x6 from 1 with {seeds.map(seed => "{seed}").join(" ")}"
  different = Set.of(seeds.map(seed => Int(seed))).keys().sorted()
  if seeds.is_empty() {
    expect parse_section(line, 1) fails :no_favorites
  } else if different.size > count {
    expect parse_section(line, 1) fails :too_many_favorites
  } else {
    expect parse_section(line, 1).favorites == different
  }
}

test "the spacing and order of favorites make no difference, nor does writing one twice" {
  ending = each(
    "with 0 9223372036854775807",
    " with\t9223372036854775807 \t 000 \r",
    "with 0 9223372036854775807 00",
  )

  expect parse_section("2 easy 6x6 from 100 {ending}", 1)
    == Section { ..sample, count: 2, favorites: [0, Int.max_value()] }
}

test "it takes the smallest and the largest of everything, in order" {
  expect parse("1 hard 30x30 from 0\n399 medium 5x5 from 999999999\n").sections == [
    Section { line_number: 1, count: 1, grade: :hard, size: 30, first_seed: 0 },
    Section { line_number: 2, count: 399, grade: :medium, size: 5, first_seed: 999_999_999 },
  ]
}

test "spacing, blank lines, comments and a byte-order mark change only a section's line" {
  (text, line_number) = each(
    (" \t12  easy\t6x6 \r from 100 \r\r\n", 1),
    ("\n \t\r\n12 easy 6x6 from 100\n\n", 3),
    ("#1 easy 5x5 from 1\n  # indented\n12 easy 6x6 from 100\n#", 3),
    ("\u{feff}12 easy 6x6 from 100", 1),
    ("\u{feff}# A book\r\n012 easy 6x6 from 0100", 2),
  )

  expect parse(text).sections == [Section { ..sample, line_number }]
}

test "a comment needn't be UTF-8, but a section does" {
  latin_e: [u8] = [0xe9]
  expect parse(concat(["# caf", latin_e, "\n12 easy 6x6 from 100"])).sections
    == [Section { ..sample, line_number: 2 }]
  expect parse(concat(["\n12 easy 6x6 from 100", latin_e])) fails :wrong_line(2, :bad_shape)
}

table SeenLine | text: Str {
  section      | "1 easy 6x6 from 1"
  comment      | " # A note"
  bare_comment | "#"
  blank        | ""
}

table LineEnd     | text: Str {
  line_feed       | "\n"
  both            | "\r\n"
  carriage_return | "\r"
}

test "whatever its line ends, a plan has each section that an editor sees, or is refused" (
  lines: List<(SeenLine, LineEnd)>,
) {
  text = "1 easy 5x5 from 1\n" + lines.map(((line, end)) => line.text + end.text).join("")
  seen = 1 + lines.count(((line, _)) => line == :section)
  parsed = parse(text) catch _ {
    expect seen > 400 or lines.any(((_, end)) => end == :carriage_return)
    return
  }

  expect parsed.sections.size == seen
}

test "a comment is wrong just if it goes on after a carriage return" {
  // A form feed and a vertical tab are spaces to `trim`, but not to this rule.
  alphabet: [u8] = ['\r', ' ', '\t', 0x0c, 0x0b, '#', 0xe9]
  comment: [u8] = [each(alphabet), each(alphabet), each(alphabet)]
  text = concat(["\r\n", each("", " \r"), "#", comment, "\n12 easy 6x6 from 100"])
  goes_on = [(0, 1), (0, 2), (1, 2)].any(((at, later)) => {
    comment[at] == '\r' and comment[later] is not '\r' | ' ' | '\t'
  })

  if goes_on {
    expect parse(text) fails :wrong_line(2, _)
  } else {
    expect parse(text).sections == [Section { ..sample, line_number: 3 }]
  }
}

test "it names the first wrong line, counting every line" {
  (line, fault): (Str, Fault) = each(
    ("1 easy 6x6", :bad_shape),
    ("1 easy 6x6 from", :bad_shape),
    ("1 easy 6x6 to 1", :bad_shape),
    ("1 easy 6 x 6 from 1", :bad_shape),
    ("1 easy 6x6 from 1 # gentle", :bad_shape),
    ("0 easy 6x6 from 1", :bad_count),
    ("+1 easy 6x6 from 1", :bad_count),
    ("401 easy 6x6 from 1", :bad_count),
    ("99999999999999999999 easy 6x6 from 1", :bad_count),
    ("1 Easy 6x6 from 1", :bad_grade),
    ("1 easy 6 from 1", :bad_size),
    ("1 easy x from 1", :bad_size),
    ("1 easy 6x7 from 1", :bad_size),
    ("1 easy 6x6x6 from 1", :bad_size),
    ("1 easy 4x4 from 1", :bad_size),
    ("1 easy 31x31 from 1", :bad_size),
    ("1 easy 6x6 from -1", :bad_seed),
    ("1 easy 6x6 from 1000000000", :bad_seed),
    ("1 easy 6x6 with 5", :bad_shape),
    ("1 easy 6x6 from with 5", :bad_shape),
    ("1 easy 6x6 from 1 5", :bad_shape),
    ("1 easy 6x6 from 1 With 5", :bad_shape),
    ("1 easy 6x6 from 1000000000 with 5", :bad_seed),
    ("1 easy 6x6 from 1 with", :no_favorites),
    ("2 easy 6x6 from 1 with 5, 6", :bad_favorite),
    ("2 easy 6x6 from 1 with +5", :bad_favorite),
    ("2 easy 6x6 from 1 with -0", :bad_favorite),
    ("2 easy 6x6 from 1 with 9223372036854775808", :bad_favorite),
    ("3 easy 6x6 from 1 with 5 with 6", :bad_favorite),
    ("3 easy 6x6 from 1 with 5 # gentle", :bad_favorite),
    ("1 easy 6x6 from 1 with 5 6", :too_many_favorites),
    ("400 easy 6x6 from 1", :too_many),
    ("400 easy 6x6 from 1 with 5", :too_many),
  )

  text = "# A book\r\n\r\n1 easy 6x6 from 1\r\n{line}\r\nwrong too"
  _ = parse(text) catch e {
    expect e == :wrong_line(4, fault)
    return
  }

  panic("the plan was accepted")
}

test "a fault's message gives the limits that were broken" {
  (fault, message): (Fault, Str) = each(
    (:bad_count, "the count has to be from 1 to 400"),
    (:bad_size, "the size has to be a square, from 5x5 to 30x30"),
    (:bad_seed, "the first number has to be from 0 to 999999999"),
    (:bad_favorite, "a favorite has to be from 0 to 9223372036854775807, in plain digits"),
    (:too_many, "this takes the book over 400 puzzles"),
  )

  expect fault.message.unquoted() == message
}

test "a typo is reported even if two favorites above it have the same tanks" {
  text = "1 easy 5x5 from 1\n\n1 easy 6x6 from 1 with 7\n2 easy 6x6 from 1 with 7\nwrong too"
  expect parse(text) fails :wrong_line(5, :bad_shape)
}

test "a plan needs a section" {
  expect parse(each("", "\n \n", "# 1 easy 6x6 from 1\n")) fails :no_sections
}

test "a line of noise is refused, whatever its bytes" (noise: List<u8>) {
  expect parse(concat(["1 easy 6x6 from 1\nx", noise])) fails :wrong_line(2, _)
}
