// Finding a table's header, which is its first line that isn't blank or a comment, or else a
// comment above that.
import ./assumptions { Assumptions }
import ./columns { Columns }
import ./fields
import ./unreadable { Unreadable }

pub spec fn has_content(line: [u8]) -> Bool {
  (any char in utf8_chars(line) { not is_blank_char(char) }) and not line.trim().starts_with("#")
}

pub spec fn is_titles(line: [u8]?) -> Bool {
  line?.utf8() is some(content)
    and every field in fields.split(content) { field.size == 0 or not field[0].is_digit() }
}

// An ordinary header wins over one in a comment.
pub spec fn columns_for(text: Str, assumed: Assumptions) -> Columns {
  first = text.parts('\n').first_where(has_content)
  if is_titles(first) and first?.utf8() is some(titles) {
    return Columns.from_header(titles, assumed)
  }

  last_header_in(Top.of(text).comments, assumed) else Columns.in_usual_order(assumed)
}

// Gives the table's columns, and the number of the header's line if that's an ordinary one.
pub fn find(text: Str, assumed: Assumptions) -> (Columns, Int?) {
  spec lines = text.parts('\n')
  claim identical(result.0, columns_for(text, assumed))
  claim (result.1 is not none) == is_titles(lines.first_where(has_content))
  claim if result.1 is some(number) { lines.find_where(has_content) == Size.of(number - 1) }

  top = Top.of(text)
  if top.next_line is some((number, content)) and has_no_numbers(content) {
    return (Columns.from_header(content, assumed), number)
  }

  (last_header_in(top.comments, assumed) else Columns.in_usual_order(assumed), none)
}

// A comment that lacks a column is passed over, but an ordinary header is refused.
pub fn check(columns: Columns, line_number: Int) {
  role = columns.missing_role() else return
  fail Unreadable.at(line_number, "looks like a header, but has no column named “{role.name}”")
}

// The comments that a text starts with, and then its first other line, with that line's number.
type Top { comments: List<Str>, next_line: (Int, Str)? }

fn Top.of(text: Str) -> Top {
  spec lines = text.parts('\n')
  claim match result.next_line {
    some((number, content)) => 0 < number <= lines.size
      and lines.find_where(has_content) == Size.of(number - 1)
      and lines[number - 1] == content.bytes
    none => not lines.any(has_content)
  }

  var comments = List<Str>(), number = 0
  for content in text.split('\n') {
    invariant 0 <= number <= lines.size and _rest.remaining() == lines[number..]
    invariant not lines[..number].any(has_content)

    number += 1
    if content.is_blank() { continue }
    if not fields.is_comment(content) { return Top { comments, next_line: (number, content) } }
    comments.push(content)
  }

  Top { comments, next_line: none }
}

fn last_header_in(comments: [Str], assumed: Assumptions) -> Columns? {
  for comment in reverse comments {
    content = uncommented(comment)
    if not has_no_numbers(content) { continue }
    columns = Columns.from_header(content, assumed, is_comment: true)
    if columns.missing_role() is none { return columns }
  }

  none
}

// A tab after the last # stays, since it may end a column that has no title.
fn uncommented(comment: Str) -> Str {
  var content = comment
  while content.trim_start().strip_prefix("#") is some(rest) { content = rest }
  content
}

fn has_no_numbers(line: Str) -> Bool {
  not fields.split(line).any(field => field.size > 0 and field[0].is_digit())
}
