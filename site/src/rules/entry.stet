// One entry of a glossary, as its author wrote it.

pub type Department = general | named(Text)

pub fn Department.label(self) -> Text {
  match self {
    :general => "General"
    :named(name) => name
  }
}

// `aliases` are the term's abbreviations and other names.
pub data Entry {
  term: Text,
  aliases: List<Text> = [],
  department: Department = :general,
  definition: Text,
}

pub fn Entry.names(self) -> List<Text> { [@term] + @aliases }

// A line that couldn't be read as an entry. Lines count from 1.
pub data Skipped { line: Int, text: Text }

// What was found in a pasted glossary.
pub data Pasted { entries: List<Entry>, skipped: List<Skipped> }
