// Reads the plan of a book, which has a line such as "12 easy 6x6 from 100" for each section, and
// makes the favorites that it names.
import ./comparison
import ./grid { max_size }
import ./maker
import ./puzzle { Grade }
import ./selection { Pick, has_every_favorite, has_no_tanks_twice, is_favorite, is_from_plan }
import ./shapes { Side, min_side }

const max_puzzles = 400
const max_first_seed = 999_999_999

type PuzzlesInSection = Int where 1 <= it <= max_puzzles
type FirstSeed = Int where 0 <= it <= max_first_seed

pub data Section {
  count: PuzzlesInSection,
  grade: Grade,
  size: Side,
  first_seed: FirstSeed,
  favorites: List<Int> = [],  // their seeds, each once, from the lowest up
} where favorites.size <= count

// A plan as it's written. Reading one makes no puzzle, so its favorites haven't been compared.
pub type Outline { pub readonly sections: List<Section>, line_numbers: List<Int> }
  claim @line_numbers.size == @sections.size

// A plan holds its favorites, since it's wrong if two have the same tanks.
pub type Plan { pub readonly sections: List<Section>, pub readonly favorites: List<Pick> }
  claim has_no_tanks_twice(@favorites) and has_every_favorite(@favorites, @sections)
  claim every pick in @favorites {
    is_favorite(pick, @sections) and is_from_plan(pick, @sections)
  }
  claim every index, section in @sections {
    @favorites.count(pick => pick.section == index) == section.favorites.size
  }

// The favorite with this seed has the tanks of an earlier one.
type Clash { seed: Int, earlier: Pick }

table Fault          | message: LogLine {
  bad_shape          | "expected a section, such as: 12 easy 6x6 from 100"
  bad_count          | "the count has to be from 1 to {max_puzzles}"
  bad_grade          | "the grade has to be easy, medium or hard"
  bad_size           | "the size has to be a square, from {min_side}x{min_side} to {max_size}x{max_size}"
  bad_seed           | "the first number has to be from 0 to {max_first_seed}"
  no_favorites       | "expected a number after `with`"
  bad_favorite       | "a favorite has to be from 0 to {Int.max_value()}, in plain digits"
  too_many_favorites | "there are more favorites than the section's count"
  too_many           | "this takes the book over {max_puzzles} puzzles"
  hidden_line        | "a comment can't go on after a carriage return"
}

pub type WrongPlan =
  | wrong_line(number: Int, fault: Fault)
  | same_tanks(number: Int, seed: Int, earlier_number: Int, earlier_seed: Int)
  | no_sections

pub WrongPlan is Shown {
  fn text(self) -> LogLine {
    match self {
      :wrong_line(number, fault) => "line {number} of the plan: {fault.message}"
      :same_tanks(number, seed, earlier_number, earlier_seed) => {
        earlier: LogLine = "No. {earlier_seed} on line {earlier_number}"
        "line {number} of the plan: No. {seed} repeats the tanks of {earlier}"
      }
      :no_sections => "the plan has no sections"
    }
  }
}

// This takes bytes, so that a comment needn't be UTF-8.
pub fn parse(contents: [u8]) -> Outline {
  var sections = List<Section>(), line_numbers = List<Int>(), total = 0
  lines = (contents.strip_prefix("\u{feff}") else contents).split('\n').list()
  for index, line in lines {
    if line.trim().is_empty() { continue }
    if line.trim_start().strip_prefix("#") is some(comment) {
      if hides_a_line(comment) { fail WrongPlan.wrong_line(index + 1, :hidden_line) }
      continue
    }

    section = parse_section(line) catch fault { fail WrongPlan.wrong_line(index + 1, fault) }
    total += section.count
    if total > max_puzzles { fail WrongPlan.wrong_line(index + 1, :too_many) }
    sections.push(section)
    line_numbers.push(index + 1)
  }

  if sections.is_empty() { fail WrongPlan.no_sections }
  Outline { sections, line_numbers }
}

// Makes the favorites, which can take minutes.
pub fn Plan.new(outline: Outline) -> Plan {
  claim if succeeds { result.sections == outline.sections }

  numbers = outline.line_numbers
  var so_far = Plan { sections: [], favorites: [] }
  for index, section in outline.sections {
    so_far = so_far.followed_by(section) catch Clash { seed, earlier } {
      fail WrongPlan.same_tanks(numbers[index], seed, numbers[earlier.section], earlier.seed)
    }
  }

  so_far
}

fn Plan.followed_by(take self, section: Section) -> Plan {
  claim if succeeds { result.sections == old @sections + [section] }

  // A section is refused only if one of its favorites has the tanks of another in the plan.
  claim if fails {
    any at, seed in section.favorites {
      tanks = maker.make(section.size, section.grade, seed).answer.grid
      (any earlier in old @favorites { comparison.have_same_tanks(earlier.tanks(), tanks) })
        or (any other in section.favorites[..at] {
          comparison.have_same_tanks(
            maker.make(section.size, section.grade, other).answer.grid,
            tanks,
          )
        })
    }
  }

  index = @sections.size
  spec before = @favorites
  sections = @sections + [section]
  var favorites = take @favorites
  for at, seed in section.favorites {
    invariant has_no_tanks_twice(favorites)
    invariant favorites.size == before.size + at and favorites[..before.size] == before
    invariant every done in 0..at {
      pick = favorites[before.size + done]
      pick.section == index
        and pick.seed == section.favorites[done]
        and is_from_plan(pick, sections)
    }

    invariant every other in 0..=index {
      favorites.count(pick => pick.section == other)
        == (if other == index { at } else { sections[other].favorites.size })
    }

    made = maker.make(section.size, section.grade, seed)
    for earlier in favorites {
      if comparison.have_same_tanks(earlier.tanks(), made.answer.grid) {
        fail Clash { seed, earlier }
      }
    }

    favorites.push(Pick { section: index, seed, puzzle: made })
  }

  Plan { sections, favorites }
}

// An editor may show what follows a carriage return as a line of its own.
fn hides_a_line(comment: [u8]) -> Bool {
  comment.cut('\r').1 is some(rest) and rest.any(byte => byte is not ' ' | '\t' | '\r')
}

fn parse_section(line: [u8]) -> Section {
  text = line.utf8() else fail Fault.bad_shape
  words = text.words().list()
  [count, grade, size, "from", first_seed, ..] = words else fail Fault.bad_shape
  favorites = parse_favorites(words[5..])
  section = Section {
    count: parse_count(count) else fail Fault.bad_count,
    grade: Grade.from_name(grade) else fail Fault.bad_grade,
    size: parse_size(size) else fail Fault.bad_size,
    first_seed: parse_first_seed(first_seed) else fail Fault.bad_seed,
  }

  if favorites.size > section.count { fail Fault.too_many_favorites }
  Section { ..section, favorites }
}

// Reads the words that follow the first number.
fn parse_favorites(ending: [Str]) -> List<Int> {
  keyword = ending.first() else return []
  if keyword != "with" { fail Fault.bad_shape }
  if ending.size == 1 { fail Fault.no_favorites }

  var seeds = ending[1..].map(word => word.parse_digits(10) else fail Fault.bad_favorite)
  seeds.sort()
  seeds.dedup()
  seeds
}

fn parse_count(word: Str) -> PuzzlesInSection? { PuzzlesInSection.of(try word.parse_digits(10)) }

fn parse_first_seed(word: Str) -> FirstSeed? { FirstSeed.of(try word.parse_digits(10)) }

fn parse_size(word: Str) -> Side? {
  (width, some(height)) = word.cut('x') else return none
  side = try width.parse_digits(10)
  if height.parse_digits(10) == side { Side.of(side) } else { none }
}
