# calibrate

A TCP server that takes a stream of raw scores with their outcomes.

    stet build
    tmp/main --listen 127.0.0.1:7070
