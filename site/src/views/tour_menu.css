span { padding-block: 0.35rem }
