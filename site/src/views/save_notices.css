.unreadable { line-height: 1.35; }
