# A mesh through small memory

A TCP server that streams a huge engineering mesh to callers that can hold only some of its points.

    stet build
    tmp/main --listen 127.0.0.1:7400 --mesh examples/deck.msh
