// Whether a line fits its header, and which field names its drive if it runs on. Fields are only
// counted, so a line with too few or too many fits only where that can't have moved a column.
import ./fields

// What a column's title makes it. One with a role, such as the time, is read into the request.
pub type Kind = has_role | drive | remark | untitled

pub type Header {
  pub readonly size: Size,
  is_spaced: Bool,
  has_gap_or_label: Bool,
  has_only_roles: Bool,
  has_roles_first: Bool,
  remarks: List<Size>,  // The positions of the columns that aren't read, with a title or without.
}

pub fn Header.new(kinds: [Kind], is_spaced: Bool, is_comment: Bool) -> Header {
  roles = kinds.count(kind => kind == :has_role)
  last_title = kinds.find_last_where(kind => kind != :untitled) else 0
  var remarks = List<Size>()
  for position, kind in kinds {
    if kind is :remark | :untitled { remarks.push(position) }
  }

  Header {
    size: kinds.size,
    is_spaced,
    has_gap_or_label: kinds[..last_title].has(:untitled) or (is_comment and remarks.first() == 0),
    has_only_roles: roles == kinds.size,
    has_roles_first: kinds[..roles].all(kind => kind == :has_role),
    remarks,
  }
}

// `row` has the fields of `line`. One that `is_left_out`, such as a flush, has only its operation
// read, and so is let off all but the first test.
pub fn Header.fits(self, line: Str, row: [Str], is_left_out: Bool) -> Bool {
  stops_early = row.size < @size

  // A gap before a title may be a column, or may just line the titles up. A comment's first word
  // may be a title, or just a label. So in a short line, any field could pass for a flush.
  if stops_early and @has_gap_or_label { return false }
  if is_left_out { return true }

  // Between spaces, an unknown title may be part of another, and an empty value leaves no field.
  if stops_early {
    return @has_only_roles or not (@is_spaced or fields.are_spaced(line))
  }

  // A value with a separator in it runs on, and moves every field after it.
  @extra_fields(row) == 0 or (@has_roles_first and not @has_only_roles)
}

// What a row that fits has in the drive's column at `position`. Its extra fields are a remark's, or
// else the last column's. With a remark on each side of the drive, there's no telling.
pub fn Header.drive_in(self, row: [Str], position: Size) -> Text? {
  extra = @extra_fields(row)
  if extra == 0 { return row.get(position) else "" }
  if (@remarks.first() else position) < position {
    if (@remarks.last() else position) > position { return none }
    return row[position + extra]
  }

  if position == @size - 1 { row[position..=position + extra].join(" ") } else { row[position] }
}

// How far a row runs on past the header. Empty fields at its end don't count.
fn Header.extra_fields(self, row: [Str]) -> Size {
  if row.size <= @size { return 0 }
  (row[@size..].find_last_where(field => not field.is_empty()) else return 0) + 1
}
