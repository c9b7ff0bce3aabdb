// Sorting a table's rows by the drives that they name.
import ./drives { Part, Row }
import ./unreadable { Unreadable }

// A row, and what its line has in each drive column.
pub data Named { row: Row, names: List<Text> }

// What the rows so far have had in one of the drive columns.
type NamesSeen { title: Text, first: Text = "", has_several: Bool = false, empty_line: Int? = none }

// A drive's name in each drive column, or "" for that column's first name. A field may be empty
// only in a column that has no other, so it gets "" too, even if that name has yet to be read.
type DriveKey = List<Text>

pub type Sorter {
  columns: List<NamesSeen>,
  by_drive: Map<DriveKey, List<Row>> = Map(),
  pub readonly added: ProofOnly<List<Named>> = proof_only([]),
}
  claim @by_drive.values().sum(rows => rows.size) == @added.size
  claim every row: Row {
    @by_drive.values().sum(rows => rows.count(it => it == row)) == @added.count(it => it.row == row)
  }
  claim every named in @added { have_seen(@columns, named.names) }
  claim every key, rows in @by_drive {
    every row in rows {
      any named in @added { named.row == row and is_key_for(key, named.names, @columns) }
    }
  }

spec fn have_seen(columns: [NamesSeen], names: [Text]) -> Bool {
  names.size == columns.size and every i, column in columns { column.has_seen(names[i]) }
}

spec fn NamesSeen.has_seen(self, name: Str) -> Bool {
  if name == "" {
    @empty_line is not none
  } else {
    name == @first or (@has_several and @first != "")
  }
}

spec fn is_key_for(key: [Text], names: [Text], columns: [NamesSeen]) -> Bool {
  key.size == names.size == columns.size and every i, name in names {
    key[i] == if name == columns[i].first { "" } else { name }
  }
}

spec fn has_one_name(all: [Named], column: Int) -> Bool {
  names = all.map(named => named.names.get(column) else "")
  every one in names {
    every other in names { one == other or one == "" or other == "" }
  }
}

// They have the same text in each drive column, or else it's a column with only one name.
spec fn share_a_drive(one: Named, other: Named, all: [Named]) -> Bool {
  one.names.size == other.names.size
    and every column, name in one.names { name == other.names[column] or has_one_name(all, column) }
}

// Each row is in exactly one part, and no part has rows for two drives.
pub spec fn are_sorted_from(parts: [Part], all: [Named]) -> Bool {
  parts.sum(part => part.rows.size) == all.size
    and (every row: Row {
      parts.sum(part => part.rows.count(it => it == row)) == all.count(it => it.row == row)
    })
    and every part in parts { are_one_drives(part.rows, all) }
}

spec fn are_one_drives(rows: [Row], all: [Named]) -> Bool {
  every one in rows {
    every other in rows {
      any a in all {
        any b in all { a.row == one and b.row == other and share_a_drive(a, b, all) }
      }
    }
  }
}

pub fn Sorter.new(titles: [Text]) -> Sorter {
  claim result.added.size == 0

  Sorter { columns: titles.map(title => NamesSeen { title }) }
}

pub fn Sorter.add(edit self, row: Row, take names: List<Text>) {
  require names.size == @columns.size
  claim @added == old @added + [Named { row, names: old names }]

  @added = proof_only(@added + [Named { row, names }])
  key = to_key(names, edit @columns, row.line_number)
  @by_drive.get_or_insert(key, []).push(row)
}

fn to_key(take names: List<Text>, edit columns: [NamesSeen], line_number: Int) -> DriveKey {
  require names.size == columns.size
  claim have_seen(columns, old names) and is_key_for(result, old names, columns)
  claim every earlier: List<Text> {
    if have_seen(old columns, earlier) { have_seen(columns, earlier) }
  }

  claim every earlier: List<Text> {
    every key: List<Text> {
      if have_seen(old columns, earlier) and is_key_for(key, earlier, old columns) {
        is_key_for(key, earlier, columns)
      }
    }
  }

  for i in 0..names.size {
    edit column = columns[i]
    if names[i].is_empty() {
      column.empty_line = column.empty_line else line_number
    } else if column.first.is_empty() or names[i] == column.first {
      column.first = replace(edit names[i], "")
    } else {
      column.has_several = true
    }
  }

  names
}

pub fn Sorter.into_parts(take self) -> List<Part> fails Unreadable {
  claim if succeeds { are_sorted_from(result, (old self).added) }

  Sorter { columns, by_drive, added } = take self
  for column in columns {
    if column.has_several and column.empty_line is some(number) {
      fail Unreadable.at(
        number,
        "has nothing under “{column.title}”, where others name several drives",
      )
    }
  }

  prove every i, column in columns { column.has_several or has_one_name(added, i) }
  prove every _, rows in by_drive { are_one_drives(rows, added) }

  var parts = List<Part>()
  spec groups = by_drive.values()
  for at, (key, rows) in by_drive.into_list() {
    invariant parts.map(part => part.rows) == groups[..at]

    parts.push(Part { name: drive_name(key, columns), rows })
  }

  parts
}

// Where several columns name a drive, each name comes after its title, as in "disk a, lun 1".
fn drive_name(key: DriveKey, columns: [NamesSeen]) -> Text {
  var names = List<Text>()
  for i, column in columns {
    name = if key[i].is_empty() { column.first } else { key[i] }
    if name.is_empty() { continue }
    names.push(if columns.size > 1 { "{column.title} {name}" } else { name })
  }

  names.join(", ")
}
