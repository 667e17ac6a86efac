# Build Your Next Arm

A drafting game for two to four robots, played over TCP with any line-by-line client.

    stet build
    tmp/main --listen 127.0.0.1:7000
