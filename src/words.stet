// Splits what a clerk typed into words that can be compared.
import text_search
import unicode

fn is_separator(c: Char) -> Bool { c.is_space() or unicode.is_punctuation_or_symbol(c) }

// Returns the words in lower case, without accents or punctuation. "O'Neil" stays one word.
pub fn of(text: Str) -> List<Text> {
  folded = text_search.fold(text).replace("'", "").replace("’", "")
  unicode.split_where(folded, is_separator)
    .filter(word => not word.is_empty())
    .map(word => "{word}")
}

// Whether it's a hyphen or an apostrophe.
pub fn is_joiner(c: Char) -> Bool { c is '-' | '‐' | '‑' | '\'' | '’' }

// As `of`, with the words that a hyphen joins grouped together.
pub fn hyphenated(text: Str) -> List<List<Text>> {
  unicode
    .split_where(text, c => is_separator(c) and not is_joiner(c))
    .map(group => of(group))
    .filter(group => not group.is_empty())
}

// As `of`, but "Ray's" is "ray".
pub fn without_possessives(text: Str) -> List<Text> {
  folded = text_search.fold(text).replace("’", "'")
  unicode
    .split_where(folded, c => c != '\'' and is_separator(c))
    .flat_map(word => of(word.trim_suffix("'s")))
}

pub fn ends_with(line: [Text], ending: [Text]) -> Bool { line.last_items(ending.size) == ending }

expect without_possessives("O'Shea’s and JONES'S: Ross' tax")
  == ["oshea", "and", "jones", "ross", "tax"]

expect of(" Re: José O’Neil's 2nd-class stamp") == ["re", "jose", "oneils", "2nd", "class", "stamp"]
expect of("?! ").is_empty()
