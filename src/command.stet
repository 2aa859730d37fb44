// What the player can type.
import ./couple { Step }
import ./partner { Skill }
import ./refusal { Refusal }

pub type Keyword = why | hint | review | look | again | help | quit

pub type Command =
  | keyword(Keyword)
  | steps(List<Step>)
  | imagine(List<Step>)
  | undo(turn: Int?)
  | partner(skill: Skill?)

// A step goes by its name or its first letter.
fn parse_step(word: Str) -> Step? {
  Step.all.first_where(step => word == step.name or word == step.name.first_bytes(1))
}

fn parse_steps(words: [Str]) -> List<Step>? {
  var steps = List<Step>()
  for word in words {
    if word != "or" { steps.push(try parse_step(word)) }
  }

  steps
}

fn parse_undo(words: [Str]) -> Command {
  match words {
    [] => :undo(none)
    [word] if word.parse_digits(10) is some(turn) => :undo(turn)
    else => fail Refusal.malformed_undo
  }
}

fn parse_try(words: [Str]) -> Command {
  steps = parse_steps(words) else fail Refusal.malformed_try
  if steps.is_empty() { fail Refusal.malformed_try }
  :imagine(steps)
}

// The rule for `partner` is that anything but a skill beside it is refused, and that includes a
// comma. So this reads the whole line, with its commas still in place.
fn parse_partner(line: Str) -> Command {
  rest = line.trim().strip_prefix("partner") else fail Refusal.malformed_partner
  if rest.is_empty() { return :partner(none) }
  :partner(Skill.from_name(rest.trim()) else fail Refusal.malformed_partner)
}

// A comma counts as a space, so that steps can be listed as in "walk, side". A blank line is a list
// of no steps.
pub fn parse(line: Str) -> Command {
  lowered = line.lower_ascii()
  spaced = lowered.replace(",", " ")
  if Keyword.from_name(spaced.trim()) is some(keyword) { return :keyword(keyword) }

  words = spaced.words().list()
  match words {
    ["undo", ..] => parse_undo(words[1..])
    ["try", ..] => parse_try(words[1..])
    ["partner", ..] => parse_partner(lowered)
    else => :steps(parse_steps(words) else fail Refusal.unknown_command)
  }
}

expect parse(" Quit ") == :keyword(:quit)
expect parse("walk, or P") == :steps([:walk, :pivot])
expect parse("w r s b p g o") == :steps(Step.all)
expect parse("") == :steps([])
expect parse("walk waltz") fails :unknown_command
expect parse("Try giro, S g") == :imagine([:giro, :side, :giro])
expect parse("undo") == :undo(none)
expect parse(" UNDO  12 ") == :undo(12)
expect parse("partner") == :partner(none)
expect parse("  Partner   NOVICE ") == :partner(:novice)

test "a step goes by its name or its first letter, and a slip of the finger is no step" {
  step = each(Step.all)
  expect parse(step.name) == :steps([step]) and parse(step.name.upper_ascii()) == :steps([step])
  expect parse(step.name.first_bytes(2)) fails :unknown_command
  expect parse("{step}s") fails :unknown_command
  expect parse("{step} why") fails :unknown_command
}
