// What a rules file says. Fields and sources are referred to by their positions in `Rules`.
import csv
import ./values { Kind }

pub data Field {
  name: Text,
  kind: Kind = :text,
  separator: Text? = none,        // splits a cell that lists several values
  placeholders: List<Text> = [],  // values such as "N/A", which count as gaps
}

pub data Source {
  name: Text,
  file: Text,  // the end of the file's path
  separator: csv.Separator = ',',
  id_column: Text? = none,
  columns: Map<Int, Text> = Map(),  // for each field whose column has another name
}

// Every record has this field, which holds the name of its source, so that rules can test it.
pub const source_field = 0
pub const first_declared_field = 1

pub data Rules { fields: List<Field>, sources: List<Source> = [] }

pub fn Rules.new() -> Rules { Rules { fields: [Field { name: "source", kind: :exact }] } }
