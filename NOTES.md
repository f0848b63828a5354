# Notes

## Open questions
SPEC.md is a short brief. These are the choices that it left open.

- **Where does mail come from?** From files in a folder, one message each, as a mail server delivers to a Maildir.
- **Which ticket system?** It names none, so the worker calls a small HTTP API of its own design. A real system needs an adapter.
- **What is the limit on acknowledgments, how long is "briefly", and how often is "keep failing"?** Each is an option: 3 an hour, 30 seconds and 5 attempts by default.
- **May a subject join one customer's own mail?** The spec only forbids it between customers. Here it does, as a last resort for a reply that names no earlier message.

## Rules that must always hold
1. Two messages in one conversation never leave two open tickets, even when they're handled at the same moment.
2. A matching subject alone never joins different customers' mail.
3. No sender gets more automatic acknowledgments in an hour than the limit allows.
4. A sender that looks automatic gets no acknowledgment.
5. No message is lost, or added to a ticket twice. Each ends up on a ticket, or is set aside with the reason.
6. A slow or failing conversation doesn't hold up the others.

## Other rules
Conversations:
- A message's earlier messages are those in References and In-Reply-To, and the last of them is its parent. They join mail whoever sent it, and so does a Message-ID that two messages share.
- A subject is used only for a "Re:" that names no earlier message. It joins that sender's latest message on the topic, unless someone else has written in that conversation. Such a reply doesn't wait for its parent.
- A sender is the first From address, in any case. A file without one is set aside.
- A conversation's messages go in order of arrival, but a parent goes before its replies. Files that are found together are taken in order of name.
- A second copy of a message changes nothing. Different messages with the same Message-ID are both kept.
- A message that's all quotation is kept whole.

Tickets:
- In a merge, an open ticket that has mail survives if there is one. Merges that agents make are followed.
- Automatic mail is added to a closed ticket without reopening it.
- A merge is never given up. It's tried every minute, even if the message that called for it was set aside.
- While a message waits to be tried again, the rest of its conversation waits too.
- A message is set aside only if the ticket system was healthy just before and after its last attempt. A file that can't be read is tried once a second. A restart begins these counts, and any holds, again.

Acknowledgments:
- One goes to the From address of the first message that reaches a conversation's ticket, and never to the desk's own address.
- A message looks automatic by the headers of RFC 3834, mailing lists and common responders, by a subject such as "Automatic reply:", or by an address such as no-reply@.
- One that's over the limit is dropped, and not sent later. Each counts for 61 minutes, to allow for its way to the relay. ann+tag@ counts as ann@.
- One that may have been sent isn't sent again, so a crash can lose one. They wait out an outage of the relay, but one that it defers `--attempts` times is dropped.

Storage:
- Nothing is ever removed from done/ or the journal.
