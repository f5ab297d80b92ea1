// Splits a name into its words and numbers.
import unicode
import ./kanji

// A word in lower case, or a number in plain digits.
pub data Token {
  text: Text,
  is_number: Bool,
  follows_number: Bool,
  separator: Text,  // the spaces and punctuation just before it
}

pub fn split(name: Str) -> List<Token> {
  var tokens = List<Token>(), separator = ""
  for run in plain_runs(name) {
    if kind_of(run[0]) is :separator {
      separator = text_of(run)
      continue
    }

    for chars in kanji.split_at_numbers(run, continues_number: awaits_fraction(tokens, separator)) {
      follows_number = tokens.last() is some(last) and last.is_number
      tokens.push(Token {
        text: text_of(chars),
        is_number: kind_of(chars[0]) is :digit,
        follows_number,
        separator: replace(edit separator, ""),
      })
    }
  }

  tokens
}

// The next three functions each look for a number after a point, and they differ on purpose. The
// first changes the order, so it has to be sure. The others can only get a book refused until it
// has a list, so each takes in the doubtful names that matter to its own question.
//
//                     第十.五夜   ch10.5    其の十.五の巻   ch10_.5
//   awaits_fraction   yes         no need   no              no need
//   may_be_fraction   yes         yes       yes             no
//   decimals          yes         yes       no              yes

// Whether a numeral is a number here, even if it runs into a word. It is after "第10.", since a
// counter has yet to come, as in 第十.五夜. Elsewhere it may begin a title, as in 10.七人の侍.
fn awaits_fraction(tokens: [Token], separator: Str) -> Bool {
  separator == "."
    and tokens.last_items(2) is [word, number]
    and word.text.ends_with("第")
    and number.is_number
    and number.separator == ""
}

// Whether it may make a half chapter. The 五 of 十.五の巻 is read as the start of a word, but may
// make one all the same.
pub fn Token.may_be_fraction(self) -> Bool {
  @follows_number
    and @separator == "."
    and (@is_number or (@text.chars.first() is some(first) and kanji.is_numeral(first)))
}

// If it could be decimal places, returns its digits without their trailing zeros, which then sort
// as decimals do. A word has no digits to compare. Underscores around the point are passed over, so
// that 10_.5 beside 10_.25 needs a list too.
pub fn Token.decimals(self) -> Str? {
  if not (@is_number and @follows_number and @separator.trim_chars("_") == ".") { return none }
  size = @text.bytes.find_last_where(digit => digit != '0').map(last => last + 1) else 0
  @text[..size]
}

// Splits a name into runs of one kind of character, in lower case and in their plain forms. Its own
// digits are split off first, or "1½" would begin with 11. Each circled number is a run of its own.
fn plain_runs(name: Str) -> List<List<Char>> {
  var runs = List<List<Char>>()
  chars = name.char_list()
  for piece in chars.chunks_by(char => (unicode.is_digit(char), circled_value(char) is none)) {
    circled = piece.filter_map(char => circled_value(char))
    if not circled.is_empty() {
      runs.append(circled.map(number => "{number}".char_list()))
      continue
    }

    plain = unicode.lower(unicode.nfkc(text_of(piece))).char_list()
    for run in plain.chunks_by(char => kind_of(char)) { runs.push(run) }
  }

  runs
}

fn circled_value(char: Char) -> Int? {
  (first, value) = match char {
    '⓪' | '⓿' => (char, 0)
    '①'..='⑳' => ('①', 1)
    '㉑'..='㉟' => ('㉑', 21)
    '㊱'..='㊿' => ('㊱', 36)
    '❶'..='❿' => ('❶', 1)
    '⓫'..='⓴' => ('⓫', 11)
    '➀'..='➉' => ('➀', 1)
    '➊'..='➓' => ('➊', 1)
    '⓵'..='⓾' => ('⓵', 1)
    else => return none
  }

  value + Int(char) - Int(first)
}

fn text_of(chars: [Char]) -> Text {
  var text = ""
  for char in chars { text.push_char(char) }
  text
}

type CharKind = digit | letter | separator

fn kind_of(char: Char) -> CharKind {
  match char {
    '0'..='9' => :digit
    'a'..='z' => :letter
    else => if Int(char) < 128 { :separator } else { :letter }
  }
}
