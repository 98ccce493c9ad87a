h3 { font-size: 1.1rem; line-height: 1.8rem }
