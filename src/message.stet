// Reads a mail file into the parts that a help desk needs.
import codec
import sha256
import unicode
import extra/mime
import ./html_text
import ./quoting

// What's needed to find a message's conversation and its turn.
pub data Envelope {
  // The same for each copy of a message. Unlike `id`, it differs when a mail program reuses an id.
  key: Text,
  id: Text,
  // The ids of the earlier messages, ending with the one that this replies to.
  earlier: List<Text>,
  sender: Text,  // an address, in lower case
  topic: Text,   // the subject in lower case, without any "Re:"
  has_reply_prefix: Bool,
}

pub data Message {
  envelope: Envelope,
  subject: Text,
  text: Text,               // without its quotations
  attachments: List<Text>,  // the files' names
  is_automatic: Bool,
}

pub data NoSender {}

pub NoSender is Shown {
  fn text(self) -> LogLine { "it has no From address" }
}

pub fn parse(file: [u8]) -> Message {
  // A customer's damaged mail is still worth what can be read of it.
  (root, _damage) = mime.parse(file, mime.Limits {})
  headers = root.headers
  mailboxes = mime.parse_mailboxes_lossy(headers.get("from") else [])
  mailbox = mailboxes.first_where(each => not each.address.is_empty()) else fail NoSender {}
  sender = mailbox.address.lower_ascii()
  subject = headers.get_text("subject") else ""

  key = key_of(root)
  id = ids_in(headers, "message-id").first() else "{key}@threader.invalid"
  (topic, has_reply_prefix) = topic_of(subject)
  Message {
    envelope: Envelope {
      key,
      id,
      earlier: earlier_ids(headers, id),
      sender,
      topic,
      has_reply_prefix,
    },
    subject,
    text: quoting.strip(root.body_parts("text/plain").map(part => text_of(part)).join("\n")),
    attachments: root.attachments().map(file_part => file_part.headers.file_name() else "unnamed"),
    is_automatic: has_automatic_header(headers) or is_robot_address(sender),
  }
}

// This leaves out the headers that servers add on the way, which differ between copies.
fn key_of(root: mime.Part) -> Text {
  var hash = sha256.Sha256.new()
  for name in ["message-id", "in-reply-to", "references", "from", "date", "subject"] {
    hash.add(root.headers.get(name) else [])
    hash.add("\n")
  }

  hash.add(root.body)
  codec.hex(hash.digest()[..12])
}

fn ids_in(headers: mime.Headers, name: Str) -> List<Text> {
  headers.get_all(name).flat_map(value => mime.parse_message_ids(value)).filter(id => id != "")
}

fn earlier_ids(headers: mime.Headers, own_id: Str) -> List<Text> {
  var ids = ids_in(headers, "references") + ids_in(headers, "in-reply-to")
  ids.retain(id => id != own_id)
  ids.dedup()
  ids
}

const reply_prefixes: Set<Text> = Set.of(["re", "aw", "sv", "antw"])

// Returns the topic, and whether the subject marked the message as a reply.
fn topic_of(subject: Str) -> (Text, Bool) {
  lower = unicode.lower(subject)
  var rest = lower[..], is_reply = false
  while rest.cut(':') is (prefix, some(after)) and reply_prefixes.has(prefix.trim()) {
    (rest, is_reply) = (after, true)
  }

  (rest.words().list().join(" "), is_reply)
}

fn text_of(part: mime.Part) -> Text {
  text = part.text_lossy()
  if part.headers.content_type() == "text/html" { html_text.convert(text) } else { text }
}

// These are the signs in RFC 3834, and those that common responders and mailing lists use.
fn has_automatic_header(headers: mime.Headers) -> Bool {
  headers.content_type() == "multipart/report" or headers.fields().any(field => {
    value = field.unfolded_value().utf8_lossy().lower_ascii()
    words = value.split_in(separators).filter(word => word != "")
    match field.name.lower_ascii() {
      "auto-submitted" => words.first() != "no"
      "precedence" => words.any(word => word is "bulk" | "junk" | "list" | "auto_reply")
      "x-auto-response-suppress" => words.any(word => word is "all" | "oof" | "autoreply")
      "return-path" => words.join("") == "<>"
      "x-autoreply" | "x-autorespond" | "list-id" | "list-unsubscribe" => true
      "subject" => away_subjects.any(start => value.trim().starts_with(start))
      else => false
    }
  })
}

const separators = ascii_set(" \t,;(")
const away_subjects: List<Text> = ["auto:", "automatic reply:", "autoreply:", "out of office:"]

fn is_robot_address(address: Str) -> Bool {
  (local_part, _) = address.cut_last('@')
  name = local_part.cut('+').0.replace("-", "").replace("_", "").replace(".", "")
  name is "mailerdaemon" | "postmaster" | "bounce" | "bounces"
    or name.contains("noreply")
    or name.contains("donotreply")
    or local_part.starts_with("owner-")
    or local_part.ends_with("-request")
    or local_part.ends_with("-bounces")
}
