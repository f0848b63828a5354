// Writes acknowledgments, and hands them to the mail relay.
import printf
import settings
import smtp { Address, Header, Mail, Mailbox }
import server/mail
import ./message { Message }

// `id` is the acknowledgment's own Message-ID.
pub data Ack { id: Text, to: Text, ticket: Text, subject: Text, in_reply_to: Text }

pub type Sent =
  | accepted
  | rejected(reason: LogLine)
  // The relay may have taken it.
  | unknown
  // The relay certainly didn't take it, but may later.
  | deferred(reason: LogLine, is_outage: Bool)

pub unique type Mailer { relay: mail.Relay, from: Address }

// A relay on this machine is used without TLS, and any other needs it.
pub fn Mailer.from_env(from: Address) -> Mailer {
  relay = if settings.has("SMTP_LOGIN") {
    mail.relay("SMTP").with_login_from_env("SMTP_LOGIN")
  } else {
    mail.relay_plain("SMTP") catch _ { mail.relay("SMTP") }
  }

  Mailer { relay, from }
}

// Returns the acknowledgment for a message that has opened a ticket, if it should get one.
pub fn ack_for(opener: Message, ticket: Str, desk_address: Str, unique_id: Str) -> Ack? {
  claim if opener.is_automatic { result is none }
  claim if result is some(ack) { ack.to == opener.envelope.sender }

  to = opener.envelope.sender
  if opener.is_automatic or to.equals_no_case_ascii(desk_address) { return none }
  domain = desk_address.cut_last('@').1 else panic("the desk's address has a domain")
  subject = if opener.envelope.has_reply_prefix { opener.subject } else { "Re: {opener.subject}" }
  Ack { id: "ack-{unique_id}@{domain}", to, ticket, subject, in_reply_to: opener.envelope.id }
}

pub fn Mailer.send(self, ack: Ack, deadline: MonotonicTime) -> Sent {
  letter = compose(ack, @from) else return :rejected("mail can't be sent to that address")
  timeout = deadline - Clock.monotonic()
  if timeout <= 0s { return :deferred("the worker was held up", true) }

  match mail.send(@relay, letter, mail.Options { timeout }) {
    :accepted(_) | :partly_accepted(_) => :accepted
    :outcome_unknown(_) => :unknown
    :rejected(receipt) => :rejected(describe(receipt))
    // With no code, the relay never gave its opinion of this mail.
    :retry(receipt) => :deferred(describe(receipt), receipt.is_server_fault or receipt.code == 0)
  }
}

fn describe(receipt: mail.Receipt) -> LogLine {
  if receipt.connect_error is some(reason) { return reason }
  if receipt.code == 0 { "the relay didn't reply" } else { "{receipt.code} {receipt.message}" }
}

fn compose(ack: Ack, from: Address) -> Mail? {
  plain = Mail {
    sender: Mailbox { name: "", address: from },
    to: [Mailbox { name: "", address: try Address.parse_international(ack.to) }],
    subject: printf.replace_control_chars(ack.subject.words().list().join(" ")),
    text: """
      Thank you for writing. Your message is now ticket {ack.ticket}.
      To add to it, reply to this mail.
      """,
    // These tell other responders not to answer.
    headers: [
      Header { name: "Auto-Submitted", value: "auto-replied" },
      Header { name: "X-Auto-Response-Suppress", value: "All" },
    ],
    message_id: ack.id,
  }

  var threaded = copy plain
  for name in ["In-Reply-To", "References"] {
    threaded.headers.push(Header { name, value: "<{ack.in_reply_to}>" })
  }

  // The customer's id may have characters that a header can't.
  threaded.validate() catch _ { return plain }
  threaded
}
