// The names of a set's files, both to write them and to know them again.

// The files that every set has, besides a sheet for each roof.
pub table FixedFile | file_name: Str {
  wiring            | "wiring.svg"
  parts_sheet       | "parts.svg"
  spreadsheet       | "parts.csv"
  all_sheets        | "all.html"
}

pub fn roof(number: u64) -> Text { "roof-{number}.svg" }

pub fn roof_number(name: Str) -> u64? {
  number = try name.trim_prefix("roof-").trim_suffix(".svg").to_u64()
  if number > 0 and name == roof(number) { number } else { none }
}

pub fn is_document_name(name: Str) -> Bool {
  FixedFile.all.any(file => file.file_name == name) or roof_number(name) is not none
}
