/* This notice is only ever in the room's panel, and is spaced as that panel's other words are. */
.unreadable { line-height: 1.35; }
