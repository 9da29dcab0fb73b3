# Everyone Makes the Connection

A bus puzzle for the terminal. Choose the minutes past the hour for a small town's buses, so that everyone gets to work and home again on time.

    stet build && tmp/main
