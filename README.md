# Who Is Waiting on Whom

Collects wait reports from many services over UDP, and answers operators over TCP.

    stet build
    tmp/main --snapshots 127.0.0.1:7400 --operators 127.0.0.1:7401
