# relay

Forwards each listener only the layers of a live stream that their link can carry. See SPEC.md.
