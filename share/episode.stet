// What an editor writes for an episode.
import unicode
import ./serial { Title }

pub type Body = Text
  where not it.is_blank() and it.char_count() <= 100_000,
    "Enter a text of up to 100,000 characters."

pub data Manuscript { title: Title, body: Body }

// Each line is a paragraph, so it makes no difference whether there are blank lines between them.
pub fn paragraphs(body: Str) -> List<Text> {
  body.lines().filter(line => not line.is_blank()).map(line => Text(unicode.trim(line)))
}

pub fn is_scene_break(paragraph: Str) -> Bool { paragraph is "***" | "* * *" | "---" }

const words_a_minute = 230

pub fn minutes_to_read(body: Str) -> Int { unicode.words(body).size.ceil_div(words_a_minute) }

expect paragraphs("One.\r\n\r\n  Two.\nThree.\n") == ["One.", "Two.", "Three."]
expect minutes_to_read("word ".repeat(230)) == 1 and minutes_to_read("word\n".repeat(231)) == 2

test "spaces that aren't ASCII count as spaces, as in text that's pasted" {
  space = each("\u{a0}", "\u{2003}", "\u{3000}")
  expect minutes_to_read("word{space}".repeat(231)) == 2
  expect paragraphs("{space}One.\n{space}* * *{space}") == ["One.", "* * *"]
}
