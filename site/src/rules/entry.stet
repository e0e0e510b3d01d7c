// One entry of a glossary, as its author wrote it.

pub type Department = general | named(Text)

pub fn Department.label(self) -> Text {
  match self {
    :general => "General"
    :named(name) => name
  }
}

// `aliases` are the term's abbreviations and other names.
pub data Entry {
  term: Text,
  aliases: List<Text> = [],
  department: Department = :general,
  definition: Text,
}
