// A search that asks for a box by its number, as "kettle box 3" does.
import text_search
import unicode { is_word_char, split_prefix_where, split_suffix_where }

// The numbers stay as digits, without leading zeros, so that none is too long.
pub data BoxSearch { numbers: List<Text>, other_words: Text }

// This is none unless the text has the whole word "box" and then a whole number.
pub fn read_box_search(text: Str) -> BoxSearch? {
  folded = text_search.fold(text)
  var numbers = List<Text>(), other_words = "", rest: Str = folded
  while not rest.is_empty() {
    (gap, from_word) = split_prefix_where(rest, char => not is_word_char(char))
    (word, after_word) = split_prefix_where(from_word, is_word_char)
    if word == "box" and next_number(after_word) is some((number, after_number)) {
      numbers.push(number)

      // Punctuation that touches it, as in "(box 3)?", isn't a word to look for.
      other_words.add("{split_suffix_where(gap, is_punctuation).0} ")
      rest = split_prefix_where(after_number, is_punctuation).1
    } else {
      other_words.add("{gap}{word}")
      rest = after_word
    }
  }

  if numbers.is_empty() { none } else { BoxSearch { numbers, other_words } }
}

// Reads spaces and then a whole number, and returns that and what follows it.
fn next_number(text: Str) -> (Str, Str)? {
  (word, rest) =
    split_prefix_where(split_prefix_where(text, char => char.is_space()).1, is_word_char)
  has_fraction = rest.bytes is ['.', '0'..='9', ..]
  if word.is_empty() or not word.bytes.all(byte => byte.is_digit()) or has_fraction { return none }
  (split_prefix_where(word, char => char == '0').1, rest)
}

fn is_punctuation(char: Char) -> Bool { not is_word_char(char) and not char.is_space() }

// `names` are a thing's own and its box's, either of which may have "box" and a number too.
pub fn BoxSearch.asks_for(self, box_number: Int, names: [Str]) -> Bool {
  @numbers.has("{box_number}") or names.any(name => {
    read_box_search(name) is some(named) and named.numbers.any(number => @numbers.has(number))
  })
}
