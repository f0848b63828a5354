// Turns an HTML message into plain text, with "> " before each line of a quotation.
import html

const hidden_elements: Set<Text> = Set.of(["script", "style", "title"])

const line_elements: Set<Text> = Set.of([
  "blockquote", "br", "div", "h1", "h2", "h3", "h4", "h5", "h6", "hr", "li", "p", "pre", "tr",
])

type Writer {
  text: Text = "",
  line: Text = "",
  quote_depth: Int = 0,
  is_hidden: Bool = false,
  is_preformatted: Bool = false,
}

pub fn convert(source: Str) -> Text {
  var writer = Writer {}
  for token in html.tokenizer(source) {
    match token {
      :start(tag) => writer.pass_tag(tag.name, is_start: true)
      :end(name) => writer.pass_tag(name, is_start: false)
      :text(text) => writer.add(text)
      :comment(_) => {}
    }
  }

  writer.end_line()
  writer.text
}

fn Writer.pass_tag(edit self, name: Str, is_start: Bool) {
  if line_elements.has(name) { @end_line() }
  if hidden_elements.has(name) { @is_hidden = is_start }
  match name {
    "blockquote" if is_start => @quote_depth += 1
    "blockquote" if @quote_depth > 0 => @quote_depth -= 1
    "pre" => @is_preformatted = is_start
    "td" | "th" => @line.add(" ")
    else => {}
  }
}

fn Writer.add(edit self, text: Str) {
  if @is_hidden { return }
  for character in text.chars {
    if character == '\n' and @is_preformatted { @end_line() } else { @line.push_char(character) }
  }
}

fn Writer.end_line(edit self) {
  words = @line.words().list().join(" ")
  @line.clear()
  if words.is_empty() { return }
  @text.add(if @quote_depth > 0 { "> {words}\n" } else { "{words}\n" })
}

expect convert("<style>p \{\}</style><p>Fish &amp;\n <b>chips</b><br>now</p>")
  == "Fish & chips\nnow\n"

expect convert("Yes<blockquote>a<blockquote>b</blockquote>c</blockquote>No")
  == "Yes\n> a\n> b\n> c\nNo\n"

expect convert("</blockquote><pre>a\nb</pre><tr><td>c</td><td>d</td></tr>") == "a\nb\nc d\n"
