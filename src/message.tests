fn from_ann(headers: Str, body: Str = "Help.") -> Message {
  parse("From: Ann <Ann@Shop.example>\n{headers}\n\n{body}\n")
}

test "a reply's ids, sender, subject and own words are read" {
  headers = """
    Message-ID: <c@x>
    In-Reply-To: <b@x>
    References: <a@x>
     <b@x>
    Subject: RE: Aw: =?utf-8?q?Caf=C3=A9?=   Order
    """
  reply = from_ann(headers, "Thanks!\n> Done.")
  expect reply.envelope == Envelope {
    key: reply.envelope.key,
    id: "c@x",
    earlier: ["a@x", "b@x"],
    sender: "ann@shop.example",
    topic: "café order",
    has_reply_prefix: true,
  }

  expect reply.subject == "RE: Aw: Café   Order" and reply.text == "Thanks!"
}

test "only a reply's prefix is taken off a subject" {
  expect topic_of("Refund: now") == ("refund: now", false)
  expect topic_of("Re:") == ("", true)
}

test "empty ids, and a message's own, aren't earlier messages" {
  expect from_ann("Message-ID: <a@x>\nReferences: <> <a@x>").envelope.earlier.is_empty()
}

test "messages with no id get different ones" {
  header = each("Subject: Hi", "Message-ID: <>")
  expect from_ann(header, "one").envelope.id != from_ann(header, "two").envelope.id
}

test "copies share a key, and different messages with one id don't" {
  key = from_ann("Message-ID: <a@x>").envelope.key
  expect from_ann("Received: by another route\nMessage-ID: <a@x>").envelope.key == key
  expect from_ann("Message-ID: <a@x>", "More help.").envelope.key != key
}

const with_attachment = """
  From: ann@shop.example
  Content-Type: multipart/mixed; boundary=b

  --b
  Content-Type: text/html

  <p>See the scan.</p><blockquote>Send a scan.</blockquote>
  --b
  Content-Type: application/pdf
  Content-Disposition: attachment; filename=scan.pdf
  Content-Transfer-Encoding: base64

  JVBERg==
  --b--
  """

test "HTML becomes text, and attachments are named" {
  read = parse(with_attachment)
  expect read.text == "See the scan." and read.attachments == ["scan.pdf"]
}

test "messages that differ only in an attachment have different keys" {
  other = with_attachment.replace("JVBERg==", "JVBERh==")
  expect parse(other).envelope.key != parse(with_attachment).envelope.key
}

test "a file with no sender isn't a message" {
  expect parse(
    each("", "Subject: Hi\n\nHelp.", "From:\n\nHelp.", "From: Mailer <>\n\nHi")
  ) fails NoSender {}
}

test "responders, lists and bounces look automatic by their headers" {
  header = each(
    "Auto-Submitted: auto-replied",
    "Auto-Submitted: no\nAUTO-SUBMITTED: auto-generated",
    "Precedence: Bulk",
    "X-Auto-Response-Suppress: DR, OOF",
    "X-Autoreply: yes",
    "Return-Path: <>",
    "List-Id: <news.shop.example>",
    "Content-Type: multipart/report; boundary=b",
    "Subject: Automatic reply: Printer",
  )
  expect from_ann(header).is_automatic
}

test "robots look automatic by their addresses" {
  from =
    each("MAILER-DAEMON", "No-Reply@x.example", "do_not_reply@x.example", "bounces+7@x.example")
  expect parse("From: {from}\n\nHi").is_automatic
}

test "people don't look automatic" {
  header = each(
    "Subject: My auto: it won't start",
    "Auto-Submitted: No (a person)",
    "Precedence: first-class",
    "Return-Path: <ann@shop.example>",
  )
  expect not from_ann(header).is_automatic
}

test "damaged mail is read or refused, with no panic" (position: u16, new_byte: u8?) {
  var file = copy with_attachment.bytes
  at = Int(position) % file.size
  if new_byte is some(byte) { file[at] = byte } else { file.truncate(at) }
  _ = parse(file) catch NoSender(_) { return }
}
