// The rule for one line of a teacher's list: where its links are, and each one's name and code.
import unicode
import ./address { Address }

pub type Link { text_before: Str, text: Str }

// A link is a word that contains "report=".
pub fn links_in(written: Str) -> List<Link> {
  var links = List<Link>(), rest = written
  while not rest.is_empty() {
    (word, after_word) = unicode.split_prefix_where(rest, c => not is_separator(c))
    if link_start(word) is some(start) {
      text_before = written[..written.size - rest.size + start]
      links.push(Link { text_before, text: trim_link_end(word[start..]) })
    }

    rest = unicode.split_prefix_where(after_word, is_separator).1
  }

  links
}

// Unicode doesn't count its two zero-width spaces as white space.
fn is_separator(c: Char) -> Bool { c.is_space() or c is ',' | ';' | '\u{200b}' | '\u{feff}' }

// A link starts at the first web address before its "report=", or else where its word does.
fn link_start(word: Str) -> Int? {
  (before, some(_)) = word.cut_text("report=") else return none
  ["http://", "https://"].filter_map(scheme => before.bytes.find_bytes(scheme)).min() else 0
}

const closing_punctuation = ascii_set(`.!">)`)
const control_characters = ascii_set_where(c => c < ' ')

// The punctuation belongs to the sentence. A browser then drops control characters from the end.
fn trim_link_end(text: Str) -> Str {
  text.trim_end_chars(closing_punctuation).trim_end_chars(control_characters)
}

// The report's code that this page would read from the link's first "?" on.
pub fn Link.code(self) -> Text? {
  :report(code) = Address.read(@text[try @text.find('?')..]) else return none
  code
}

// The name is all that precedes the link, less the punctuation that sets it off.
pub fn Link.name(self) -> Str? {
  rest = unicode.split_prefix_where(@text_before, is_around_name).1
  name = unicode.split_suffix_where(rest, c => is_around_name(c) or c is '<' | '(').0
  if name.is_empty() { none } else { name }
}

fn is_around_name(c: Char) -> Bool { is_separator(c) or c is ':' | '"' }
