# Notes

## Open questions
SPEC.md is a short brief. These are the choices that it left open.

- **Where does mail come from?** From files in a folder, one message each, as a mail server delivers to a Maildir.
- **Which ticket system?** It names none, so the worker calls a small HTTP API of its own design. A real system needs an adapter.
- **What is the limit on acknowledgments, how long is "briefly", and how often is "keep failing"?** Each is an option: 3 an hour, 30 seconds and 5 attempts by default.
- **May a subject join one customer's own mail?** The spec only forbids it between customers. Here it does, as a last resort for a reply that names no earlier message.

## Rules that must always hold
1. Two messages in one conversation never leave two open tickets, even when they're handled at the same moment.
2. A matching subject alone never joins different customers' mail.
3. No sender gets more automatic acknowledgments in an hour than the limit allows.
4. A sender that looks automatic gets no acknowledgment.
5. No message is lost, or added to a ticket twice. Each ends up on a ticket, or is set aside with the reason.
6. A slow or failing conversation doesn't hold up the others.
