# Why the Geyser Is Late

A puzzle in a web page, written in Stet. SPEC.md has the brief.
