# Sharing the Vanishing Waterfall

A coalition game for the terminal. Build it with `stet build`, and run `tmp/main`.
