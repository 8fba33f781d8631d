// A line mustn't give back a piece of its amount as the rest. These tests know nothing of where an
// amount may end. They build lines whose amount is known, and compare with reading that whole.
import ./fixtures { known }

// These show the quantity and the reading, each with the rest of its line, or why it's refused.
fn read_whole(text: Str, rest: Str) -> (Text, Text) {
  (
    ("{(known.parse_quantity(text), rest)}") catch e { "{e}" },
    ("{(known.parse_reading(text), rest)}") catch e { "{e}" },
  )
}

fn read_line(line: Str) -> (Text, Text) {
  (
    ("{known.parse_leading_quantity(line)}") catch e { "{e}" },
    ("{known.parse_leading_reading(line)}") catch e { "{e}" },
  )
}

const amounts: List<Text> = ["2", "-1½", "5'", "1 m 2 ft", "20 °C"]
const punctuation: List<Text> = ["", " ", "\u{a0}", ",", "+", "-", "−", "–", "—"]

type Choices = List<u8> where it.size <= 20

fn joined(choices: Choices) -> Text {
  choices.map(choice => punctuation[Int(choice) % punctuation.size]).join("")
}

test "numbers with only punctuation between them are read together or refused" (choices: Choices) {
  for amount in amounts {
    for first in punctuation {
      for next in ["3", "11\"", ".5 in", "½ in", "5 m°C"] {
        line = amount + first + joined(choices) + next
        expect (line, read_line(line)) == (line, read_whole(line, ""))
      }
    }
  }
}

test "so is a plain number with the rest of its fraction or power" {
  next = each("/\u{2044}⁰¹²³⁴⁵⁶⁷⁸⁹".char_list())
  line = "{each("1", "-2.5", "1 1/2")}{each("", " ", "\u{a0}\t")}{next}{each("", " 2 cups")}"
  expect known.parse_leading_quantity(line) fails _
  expect read_line(line) == read_whole(line, "")
}

test "a word after the punctuation leaves the amount as it is" (choices: Choices) {
  for amount in amounts {
    for words in ["", "or 3 in", "(3 in)"] {
      rest = ",{joined(choices)}{words}"
      expect read_line(amount + rest) == read_whole(amount, rest)
      expect read_line("{amount} —{rest}") == read_whole(amount, "—{rest}")
    }
  }
}
