// Removes the earlier messages that a reply quotes, and keeps what its sender wrote.
import unicode

// Returns the text without its quotations. Answers that are written between quoted lines are kept.
// If all of the text is quoted, it's returned whole, since an empty message would tell nobody
// anything.
pub fn strip(text: Str) -> Text {
  lines = text.lines()
  var kept = List<Str>(), may_have_attribution = false
  for at, line in lines {
    if starts_copied_message(lines[at..]) { break }
    if is_quoted(line) {
      if may_have_attribution { drop_attribution(edit kept) }
      may_have_attribution = false
    } else if not line.is_blank() or kept.last() is some(last) and not last.is_blank() {
      kept.push(line.trim_end())
      if not line.is_blank() { may_have_attribution = true }
    }
  }

  own_words = kept.join("\n")
  if own_words.is_blank() { text.trim() } else { own_words.trim_end() }
}

// Mailbox files put a ">" before a line of the sender's own that begins with "From ".
fn is_quoted(line: Str) -> Bool { line.starts_with(">") and not line.starts_with(">From ") }

// Outlook marks no lines. It adds a copy of the earlier message at the end, below a divider or
// that message's header.
fn starts_copied_message(lines: [Str]) -> Bool {
  match lines {
    [line, ..] if line.trim().equals_no_case_ascii("-----Original Message-----") => true
    [rule, _, ..] if is_rule(rule) => is_copied_header(lines[1..])
    else => is_copied_header(lines)
  }
}

fn is_rule(line: Str) -> Bool {
  line.starts_with("_____") and line.trim_chars("_").is_blank()
}

fn is_copied_header(lines: [Str]) -> Bool {
  [from, sent, to, ..] = lines else return false
  from.starts_with("From: ") and sent.starts_with("Sent: ") and to.starts_with("To: ")
}

// Removes a closing "On Monday, Ann wrote:", which may be wrapped onto two lines.
fn drop_attribution(edit lines: List<Str>) {
  end = (lines.find_last_where(line => not line.is_blank()) else return) + 1
  for start in reverse max(end - 2, 0)..end {
    if is_attribution(lines[start..end].join(" ")) { return lines.truncate(start) }
  }
}

table Language | opening: Str | verb: Str {
  english      | "On "        | " wrote"
  french       | "Le "        | " a écrit"
  german       | "Am "        | " schrieb"
  spanish      | "El "        | " escribió"
}

// A real attribution has a date, which tells it from a sentence such as "On the form you wrote:".
fn is_attribution(line: Str) -> Bool {
  unicode.trim(line).ends_with(":")
    and line.bytes.any(byte => byte.is_digit())
    and Language.all.any(language => {
      line.starts_with(language.opening) and line.contains(language.verb)
    })
}
