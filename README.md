# Call relay
A relay that agrees on the streams that two callers can both handle, and carries their frames over TCP.

    stet build
    tmp/main --listen 127.0.0.1:9000
