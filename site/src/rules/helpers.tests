import ./document
import ./glossary { Glossary }

pub fn glossary_of(source: Str) -> Glossary { Glossary(document.read(source).entries) }
