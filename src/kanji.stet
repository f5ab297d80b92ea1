// Reads the numbers in a name that are written in kanji.
import unicode

// The kanji that say what a number counts, such as 話 for chapters.
const counters: List<Char> = ['話', '回', '章', '巻', '頁']

// Those after the first in a row are formal.
table value_of(char: Char) -> Int? {
  '〇' or '零'                 => 0
  '一' or '壱' or '壹'         => 1
  '二' or '弐' or '貳' or '貮' => 2
  '三' or '参' or '參'         => 3
  '四' or '肆'                 => 4
  '五' or '伍'                 => 5
  '六' or '陸'                 => 6
  '七' or '漆'                 => 7
  '八' or '捌'                 => 8
  '九' or '玖'                 => 9
  '十' or '拾'                 => 10
  '廿'                         => 20
  '卅'                         => 30
  '卌'                         => 40
  '百' or '佰'                 => 100
  '千' or '仟'                 => 1000
  else                         => none
}

pub fn is_numeral(char: Char) -> Bool { value_of(char) is not none }

// Splits 第十二話 into 第, 12 and 話. If these characters carry on a number, a numeral at their
// start is read whatever follows it.
pub fn split_at_numbers(chars: [Char], continues_number: Bool) -> List<List<Char>> {
  var parts = List<List<Char>>(), word = List<Char>(), at = 0
  for run in chars.chunks_by(char => is_numeral(char)) {
    values = run.filter_map(char => value_of(char))
    is_word = values.is_empty()
      or (begins_word(chars.get(at - 1), chars.get(at + run.size))
        and not (continues_number and at == 0))
    if is_word {
      word.extend(run)
    } else {
      if not word.is_empty() { parts.push(replace(edit word, [])) }
      parts.push(digits_of(values).char_list())
    }

    at += run.size
  }

  if not word.is_empty() { parts.push(word) }
  parts
}

// Whether a numeral between these characters is just the start of a word, as in 四コマ, which
// mustn't be taken for chapter 4.
fn begins_word(before: Char?, after: Char?) -> Bool {
  if before is some(char) and unicode.is_letter(char) { return false }
  after is some(next) and unicode.is_letter(next) and not counters.has(next)
}

// A number is written digit by digit, as in 二一〇, or with units, as in 二百十.
fn digits_of(values: [Int]) -> Text {
  if values.all(value => value < 10) { return values.map(value => "{value}").join("") }

  var total = 0
  var digit: Int? = none
  for value in values {
    if value == 0 { continue }  // It only marks a place that's skipped, as in 千〇廿.
    if value < 10 { digit = value } else { total += (digit.take() else 1) * value }
  }

  "{total + (digit else 0)}"
}
