// Parses the line that begins each request.
import ./groups { Stage }
import ./rejection { Rejection }
import ./state { GroupId, RuleId, VariantId }
import ./version { Version }

pub const max_line_size = 4_096
pub const max_report_size = 1 << 20

pub type ReportSize = Int where 0 <= it <= max_report_size

pub type Request =
  | report(ReportSize)  // That many bytes of JSON follow the line.
  | sign_in(token: Text)
  | command(Command)

// What only a developer may ask for. A pattern is read later, since a bad one doesn't end the
// connection, and a stranger isn't told of it.
pub type Command =
  | list(stage: Stage?, cursor: Text)
  | show(group: GroupId, cursor: Text)
  | preview(pattern: List<u8>)
  | list_rules
  | add_rule(group: GroupId, pattern: List<u8>)
  | remove_rule(RuleId)
  | change_group(GroupChange)

// The commands that reply with just the group that they changed or made. RULE and UNRULE change the
// store too, but have replies of their own.
pub type GroupChange =
  | fix(group: GroupId, release: Version)
  | unfix(group: GroupId)
  | merge(from: GroupId, into: GroupId)
  | split(group: GroupId, variants: Set<VariantId>)

pub fn parse(line: [u8]) -> Request {
  (name, rest) = cut_word(line)
  if name == "PREVIEW" { return :command(:preview(rest)) }
  if name == "RULE" {
    (group, pattern) = cut_word(rest)
    return :command(:add_rule(parse_group(group.utf8() else fail Rejection.bad_request), pattern))
  }

  text = line.utf8() else fail Rejection.unknown_command
  words = text.words().list()
  match words {
    ["REPORT", size] => :report(ReportSize.of(parse_number(size)) else fail Rejection.too_large)
    ["AUTH", token] => :sign_in(token)
    ["LIST"] => :command(:list(none, ""))
    ["LIST", stage] => :command(:list(parse_stage(stage), ""))
    ["LIST", stage, cursor] => :command(:list(parse_stage(stage), cursor))
    ["SHOW", group] => :command(:show(parse_group(group), ""))
    ["SHOW", group, cursor] => :command(:show(parse_group(group), cursor))
    ["FIX", group, release] =>
      :command(:change_group(:fix(parse_group(group), parse_version(release))))
    ["UNFIX", group] => :command(:change_group(:unfix(parse_group(group))))
    ["MERGE", from, into] => :command(:change_group(:merge(parse_group(from), parse_group(into))))
    ["SPLIT", group, _, ..] =>
      :command(:change_group(:split(parse_group(group), parse_variants(words[2..]))))
    ["RULES"] => :command(:list_rules)
    ["UNRULE", rule] => :command(:remove_rule(RuleId(parse_number(rule))))
    [
      "REPORT" | "AUTH" | "LIST" | "SHOW" | "FIX" | "UNFIX" | "MERGE" | "SPLIT" | "RULES"
        | "UNRULE",
      ..,
    ] => fail Rejection.bad_request
    else => fail Rejection.unknown_command
  }
}

// Returns the first word, and all that follows it.
fn cut_word(line: [u8]) -> ([u8], [u8]) {
  trimmed = line.trim()
  size = trimmed.words().first()?.size else 0
  (trimmed[..size], trimmed[size..].trim_start())
}

fn parse_stage(word: Str) -> Stage? {
  if word == "all" { return none }
  stage = Stage.from_name(word) else fail Rejection.bad_request
  stage
}

fn parse_version(word: Str) -> Version { version.parse(word) else fail Rejection.bad_request }

fn parse_group(word: Str) -> GroupId { GroupId(parse_number(word)) }

fn parse_variants(words: [Str]) -> Set<VariantId> {
  Set.of(words.map(word => VariantId(parse_number(word))))
}

fn parse_number(word: Str) -> Int { word.parse_digits(10) else fail Rejection.bad_request }
