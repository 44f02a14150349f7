// What counts as a module's name or a number of references, wherever one is typed or pasted.
import unicode
import ./codebase
import ./direction { isolated }

// This is far above any real count, and keeps every sum far below an overflow.
pub const max_count = 9_999_999

// These would be taken for the end of a name when it's pasted back.
const separators: List<Text> = [",", ";", "\t", "\n", "\r", "\"", "->", "→"]

pub type Mistake =
  | no_name
  | bad_name(Text)
  | bad_count(Text)
  | count_too_large
  | too_many_modules
  | too_many_rows(Size)
  | folder_name(Text)
  | too_many_parts
  | repeated_name(Text)
  | row_too_long

pub fn Mistake.explain(self) -> Text {
  match self {
    :no_name => "A module's name is missing."
    :bad_name(name) => "“{isolated(name)}” can't be a name. Leave out commas, semicolons, quotes and arrows, and don't begin with #."
    :bad_count(count) if count.has(',') =>
      "“{isolated(count)}” can't be a count. Leave out the commas."
    :bad_count(count) => "“{isolated(count)}” isn't a whole number of references."
    :count_too_large => "A count can't be over {max_count.with_commas()}."
    :too_many_modules => "The grid holds up to {codebase.max_modules.with_commas()} modules."
    :too_many_rows(rows) => "That would need {rows.with_commas()} rows. The grid shows up to {codebase.max_rows}, counted before merges."
    :folder_name(name) => "“{isolated(name)}” is a folder, and only a module can have a count."
    :too_many_parts => "There's more here than two names and a count."
    :repeated_name(name) => "“{isolated(name)}” is in the grid twice."
    :row_too_long => "This row has more cells than the grid has columns."
  }
}

pub fn read_name(text: Str) -> Text fails Mistake {
  name = unicode.trim(text)
  if name.is_empty() { fail Mistake.no_name }
  if not is_name(name) { fail Mistake.bad_name(name) }
  name
}

pub fn is_name(text: Str) -> Bool {
  not text.is_empty()
    and unicode.trim(text) == text
    and text[0] is not '#' | '\''
    and not separators.any(separator => text.contains(separator))
}

pub fn is_number(text: Str) -> Bool {
  not text.is_empty() and text.bytes.all(byte => byte.is_digit())
}

pub fn read_count(text: Str) -> codebase.Count fails Mistake {
  digits = unicode.trim(text)
  if not is_number(digits) { fail Mistake.bad_count(digits) }
  count = digits.to_int() else fail Mistake.count_too_large
  if count > max_count { fail Mistake.count_too_large }
  count
}

expect read_name(" core/db ") == "core/db"
expect read_name(" ") fails :no_name
expect read_name("a,b") fails :bad_name("a,b")
expect read_count(" 007") == 7 and read_count("9999999") == max_count
expect read_count("-1") fails :bad_count("-1")
expect Mistake.bad_count("1,234").explain() == "“1,234” can't be a count. Leave out the commas."
expect read_count("10000000") fails :count_too_large
expect read_count("99999999999999999999") fails :count_too_large
