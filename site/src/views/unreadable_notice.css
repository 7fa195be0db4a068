#unreadable { margin: 12px 0 0; }
