// Reading a table, which has a request on each line.
import ./assumptions { Assumptions }
import ./drives { Reading }
import ./fields { QuoteWatch }
import ./headers { columns_for, has_content, is_titles }
import ./sorter { Named, Sorter }
import ./table_line { Line }
import ./unreadable { Unreadable }

// The line at `index`, if it's a request and not a comment, the header or one that's left out.
spec fn request_line(text: Str, assumptions: Assumptions, index: Size) -> Line? {
  lines = text.parts('\n')
  content = try (try lines.get(index)).utf8()
  if not has_content(content) { return none }
  if is_titles(content) and not lines[..index].any(has_content) { return none }
  line = Line(index + 1, content)
  if line.read_row(columns_for(text, assumptions), assumptions.latency) returns some(_) {
    line
  } else {
    none
  }
}

// The row has what its line says, with no guess that passes for something the text gave.
spec fn is_from_its_line(named: Named, text: Str, assumptions: Assumptions) -> Bool {
  columns = columns_for(text, assumptions)
  Size.of(named.row.line_number - 1) is some(index)
    and request_line(text, assumptions, index) is some(line)
    and line.is_source_of(named.row.request, columns)
    and named.names.size == columns.drives.size
    and every i, column in columns.drives {
      columns.header?.drive_in(line.fields, column.position) == named.names[i]
    }
}

// Each line is one drive's request or is counted as left out, unless it's the first and has only
// titles.
pub spec fn accounts_for(reading: Reading, text: Str, assumptions: Assumptions) -> Bool {
  lines = text.parts('\n')
  any all: List<Named> {
    all.size + reading.left_out
        == lines.count(has_content) - Int(is_titles(lines.first_where(has_content)))
      and (every i in 1..all.size { all[i - 1].row.line_number < all[i].row.line_number })
      and (every named in all { is_from_its_line(named, text, assumptions) })
      and sorter.are_sorted_from(reading.parts, all)
  }
}

pub fn read(text: Str, assumptions: Assumptions) -> Reading fails Unreadable {
  claim if succeeds { accounts_for(result, text, assumptions) }

  spec lines = text.parts('\n')
  (columns, header_line) = headers.find(text, assumptions)
  var rows = Sorter(columns.drives.map(column => column.title))
  var quotes = QuoteWatch(), left_out = 0, number = 0
  for content in text.split('\n') {
    invariant 0 <= number <= lines.size and _rest.remaining() == lines[number..]
    invariant rows.added.size + left_out + Int(header_line is some(at) and at <= number)
      == lines[..number].count(has_content)
    invariant every i in 1..rows.added.size {
      rows.added[i - 1].row.line_number < rows.added[i].row.line_number
    }

    invariant every named in rows.added {
      named.row.line_number <= number and is_from_its_line(named, text, assumptions)
    }

    number += 1
    unreadable.check_line_end(number, content)
    quotes.check(number, content)
    if content.is_blank() or fields.is_comment(content) { continue }
    line = Line(number, content)
    if number == header_line {
      headers.check(columns, number)
    } else if line.read_row(columns, assumptions.latency) is some(row) {
      rows.add(row, line.drive_names(columns))
    } else {
      left_out += 1
    }
  }

  Reading { parts: rows.into_parts(), left_out }
}
