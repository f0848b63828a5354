import ./samples

fn ack_of(file: Str) -> Ack? { ack_for(message.parse(file), "t1", "Help@desk.example", "7") }

// Returns the acknowledgment of `file`, as a help desk that received it would read it.
fn as_received(file: Str) -> Message {
  from = Address.parse("help@desk.example") else panic("it's an address")
  letter = compose(ack_of(file) else panic("it gets one"), from) else panic("it can be sent")
  var written = ""
  letter.write(Moment.epoch(), "boundary", edit written)
  message.parse(written)
}

test "an acknowledgment is a reply that names the ticket, and looks automatic" {
  ack = as_received(samples.mail("a"))
  expect ack.envelope.id == "ack-7@desk.example" and ack.envelope.earlier == ["a@shop.example"]
  expect ack.subject == "Re: Printer" and ack.text.contains("ticket t1") and ack.is_automatic
}

test "a responder gets none, and nor does the desk itself" {
  expect ack_of(samples.mail("a", header: "Auto-Submitted: auto-replied")) is none
  expect ack_of("From: help@desk.example\n\nHi") is none
}

test "an odd id or subject can't break the acknowledgment, or add a header to it" {
  ack = as_received(samples.mail("é", subject: "=?utf-8?q?Hi=0D=0ABcc:_eve@x.example=00?="))
  expect ack.envelope.earlier.is_empty() and ack.subject.starts_with("Re: Hi")
  expect ack.subject.contains("Bcc: eve@x.example")
}
