a { color: inherit }
