# durable
Workflows that resume after a crash, by replaying an ordinary function against its stored history.
