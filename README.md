# Treaty Capacity Desk

A TCP server that keeps the cover that's left on each layer of an excess-of-loss treaty.

    stet build
    UNDERWRITERS=uma:TOKEN HANDLERS=hal:TOKEN2 tmp/main --listen 127.0.0.1:7000 --data data
