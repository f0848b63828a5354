test "a quotation goes, with the line that introduces it" {
  expect strip("Thanks!\r\n\r\nOn 4 Jan, Help wrote:\r\n> Try again.\r\n>> It broke.\r\n")
    == "Thanks!"
  expect strip("Thanks!\n\nOn 4 Jan, Help <help@desk.example>\nwrote:\n\n> Try again.") == "Thanks!"
  expect strip("Danke!\nAm 4.1. schrieb Help:\n> Bitte.") == "Danke!"
  expect strip("On 4 Jan, Help wrote:\n> Try again.\n\nIt works.") == "It works."
}

test "answers between quoted lines stay" {
  expect strip("> Which model?\n\nThe X2.\n\n> Since when?\n\nMonday.") == "The X2.\n\nMonday."
}

test "Outlook's copy of the earlier message goes" {
  header = "From: Help\nSent: Monday\nTo: Ann\nSubject: Printer\n\nTry again."
  divider = each("", "________________\n", "-----Original Message-----\n")
  expect strip("Thanks!\n\n{divider}{header}") == "Thanks!"
}

test "the sender's own words stay, even if they look a little like a quotation" {
  text = each("From: Paris\nTo: Rome", "3 > 2", "Hi\n>From here on it fails.", "Name\n______\nAnn")
  expect strip(text) == text
  expect strip("On the form you wrote:\n> Free\nIs it?") == "On the form you wrote:\nIs it?"
}

test "a message that's only a quotation is kept whole" {
  expect strip("> Try again.\n") == "> Try again."
  expect strip("") == ""
}

test "a long line before many quotations is only examined once" {
  line = "On {"x".repeat(1_000_000)}:"
  expect strip(line + "\n\n> Try again.".repeat(100_000)).size == line.size
}

table Line    | text: Str {
  own         | "It broke."
  quoted      | "> Try again."
  attribution | "On 4 Jan, Help wrote:"
  blank       | ""
}

test "every line of the sender's stays, and every quoted line goes" (lines: List<Line>) {
  stripped = strip(lines.map(line => line.text).join("\n"))
  expect stripped.count(Line.own.text) == lines.count(line => line is :own)
  if lines.has(:own) { expect not stripped.contains(">") }
}
