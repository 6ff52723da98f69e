# Notes

## Open questions
- **When is a rejection "received"?** When the desk takes it up, in the one order that all changes share. A slow disk doesn't delay that, but time on the network, or queued at an overloaded server, counts against the sender. A rejection is only sure to be kept once it has been answered with 200.
- **Should an outage extend a deadline?** It doesn't. A deadline that passes while the service is down is an approval, though the registrar couldn't have answered.
- **Should a request need the customer's authorization code?** SPEC.md has none, so any registrar may ask for any unlocked name. Only a lock or a rejection stops it.
- **Where do names and registrars come from?** SPEC.md doesn't say, so the operator enters both. Neither can be deleted.

## Rules that must always hold
1. If I reject a transfer in time, I keep the domain. Nothing approves that transfer later, even after a restart.
2. If I stay silent until the deadline, the domain moves, and never sooner. A late answer can't undo that.
3. A domain always has exactly one registrar, and only an approved transfer changes it.
4. A domain has at most one pending transfer.
5. Nobody can request a domain that I've locked. If a lock races a request, the one that's recorded first wins and the other is refused.
6. Nobody acts in my name, or outside their role.
7. Every change to a domain is in its history, and history is never rewritten.
