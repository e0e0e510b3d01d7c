import ./document
import ./entry { Entry }
import ./glossary { Glossary }

pub fn glossary_of(source: Str) -> Glossary { Glossary(document.read(source).entries) }

pub fn summary_of(it: Entry) -> Text {
  "{it.department.label()}|{it.term}|{it.aliases.join(",")}|{it.definition}"
}
