// Reads the plan of a book, which has a line such as "12 easy 6x6 from 100" for each section.
import ./grid { max_size }
import ./puzzle { Grade }
import ./shapes { Side, min_side }

const max_puzzles = 400
const max_first_seed = 999_999_999

type PuzzlesInSection = Int where 1 <= it <= max_puzzles
type FirstSeed = Int where 0 <= it <= max_first_seed

pub data Section {
  line_number: Int,
  count: PuzzlesInSection,
  grade: Grade,
  size: Side,
  first_seed: FirstSeed,
  favorites: List<Int> = [],  // their seeds, each once, from the lowest up
} where favorites.size <= count

// Reading a plan makes no puzzle, so two of its favorites may yet turn out to have the same tanks.
pub type Plan { pub readonly sections: List<Section> }

table Fault          | message: LogLine {
  bad_shape          | "expected a section, such as: 12 easy 6x6 from 100"
  bad_count          | "the count has to be from 1 to {max_puzzles}"
  bad_grade          | "the grade has to be easy, medium or hard"
  bad_size           | "the size has to be a square, from {min_side}x{min_side} to {max_size}x{max_size}"
  bad_seed           | "the first number has to be from 0 to {max_first_seed}"
  no_favorites       | "expected a number after `with`"
  bad_favorite       | "a favorite has to be from 0 to {Int.max_value()}, in plain digits"
  too_many_favorites | "there are more favorites than the section's count"
  too_many           | "this takes the book over {max_puzzles} puzzles"
  hidden_line        | "a comment can't go on after a carriage return"
}

pub type WrongPlan = wrong_line(number: Int, fault: Fault) | no_sections

pub WrongPlan is Shown {
  fn text(self) -> LogLine {
    match self {
      :wrong_line(number, fault) => "line {number} of the plan: {fault.message}"
      :no_sections => "the plan has no sections"
    }
  }
}

// This takes bytes, so that a comment needn't be UTF-8.
pub fn parse(contents: [u8]) -> Plan {
  var sections = List<Section>(), total = 0
  lines = (contents.strip_prefix("\u{feff}") else contents).split('\n').list()
  for index, line in lines {
    number = index + 1
    if line.trim().is_empty() { continue }
    if line.trim_start().strip_prefix("#") is some(comment) {
      if hides_a_line(comment) { fail WrongPlan.wrong_line(number, :hidden_line) }
      continue
    }

    section = parse_section(line, number) catch fault { fail WrongPlan.wrong_line(number, fault) }
    total += section.count
    if total > max_puzzles { fail WrongPlan.wrong_line(number, :too_many) }
    sections.push(section)
  }

  if sections.is_empty() { fail WrongPlan.no_sections }
  Plan { sections }
}

// An editor may show what follows a carriage return as a line of its own.
fn hides_a_line(comment: [u8]) -> Bool {
  comment.cut('\r').1 is some(rest) and rest.any(byte => byte is not ' ' | '\t' | '\r')
}

fn parse_section(line: [u8], line_number: Int) -> Section {
  text = line.utf8() else fail Fault.bad_shape
  words = text.words().list()
  [count, grade, size, "from", first_seed, ..] = words else fail Fault.bad_shape
  favorites = parse_favorites(words[5..])
  section = Section {
    line_number,
    count: parse_count(count) else fail Fault.bad_count,
    grade: Grade.from_name(grade) else fail Fault.bad_grade,
    size: parse_size(size) else fail Fault.bad_size,
    first_seed: parse_first_seed(first_seed) else fail Fault.bad_seed,
  }

  if favorites.size > section.count { fail Fault.too_many_favorites }
  Section { ..section, favorites }
}

// Reads the words that follow the first number.
fn parse_favorites(ending: [Str]) -> List<Int> {
  keyword = ending.first() else return []
  if keyword != "with" { fail Fault.bad_shape }
  if ending.size == 1 { fail Fault.no_favorites }

  var seeds = ending[1..].map(word => word.parse_digits(10) else fail Fault.bad_favorite)
  seeds.sort()
  seeds.dedup()
  seeds
}

fn parse_count(word: Str) -> PuzzlesInSection? { PuzzlesInSection.of(try word.parse_digits(10)) }

fn parse_first_seed(word: Str) -> FirstSeed? { FirstSeed.of(try word.parse_digits(10)) }

fn parse_size(word: Str) -> Side? {
  (width, some(height)) = word.cut('x') else return none
  side = try width.parse_digits(10)
  if height.parse_digits(10) == side { Side.of(side) } else { none }
}
