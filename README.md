# Courtside

A TCP server that merges numbered events from basketball scorers' consoles into one game record.
