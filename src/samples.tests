// Mail for the other tests.
import ./message

// Returns a mail file from NAME@shop.example. `earlier` is ids with spaces between them.
pub fn mail(
  id: Str,
  earlier: Str = "",
  from: Str = "ann",
  subject: Str = "Printer",
  header: Str = "X-Mailer: test",
) -> Text {
  references = earlier.words().map(each => "<{each}@shop.example>").join(" ")
  """
    From: {from}@shop.example
    Message-ID: <{id}@shop.example>
    References: {references}
    Subject: {subject}
    {header}

    {id}
    > An earlier message.
    """
}

pub fn envelope(file: Str) -> message.Envelope {
  message.parse(file).envelope catch _ { panic("a sample has a sender") }
}
